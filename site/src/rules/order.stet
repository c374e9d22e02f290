// The order in which entries are replayed.
import ./ledger { Entry, Kind }

part proofs/order

// A day's invoices go first, so that its other entries can find them, and its allocations last, so
// that they can find its money.
table turn_of(kind: Kind) -> Int {
  :invoice(_) => 0
  :allocation => 2
  else        => 1
}

pub fn put_in_order(edit entries: List<Entry>) {
  claim is_permutation(entries, old entries) and is_in_order(entries)
  claim identical(entries, in_order(old entries))

  entries.sort_by(entry => (entry.recorded, turn_of(entry.kind)))
  proof {
    in_order_is_a_stable_sort(old entries)
    stable_sorts_agree(
      entries,
      in_order(old entries),
      old entries,
      (one, other) => goes_before(one, other),
    )
  }
}

pub spec fn is_in_order(entries: [Entry]) -> Bool {
  every later in 0..entries.size {
    every earlier in 0..later { not goes_before(entries[later], entries[earlier]) }
  }
}

pub spec fn goes_before(one: Entry, other: Entry) -> Bool {
  if one.recorded != other.recorded { return one.recorded < other.recorded }
  (one.kind is :invoice(_) and other.kind is not :invoice(_))
    or (one.kind is not :allocation and other.kind is :allocation)
}

// What the sort gives, in a form that a proof can follow an entry at a time. Ties keep their order.
pub spec fn in_order(entries: [Entry]) -> [Entry] {
  claim result.size == entries.size

  last = entries.last() else return []
  with_entry(in_order(entries[..entries.size - 1]), last)
}

pub spec fn with_entry(sorted: [Entry], entry: Entry) -> [Entry] {
  claim result.size == sorted.size + 1

  if sorted.last() is some(last) and goes_before(entry, last) {
    return with_entry(sorted[..sorted.size - 1], entry) + [last]
  }

  sorted + [entry]
}
