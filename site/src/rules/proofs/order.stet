// The steps that show `in_order` to be the same as std's sort.
part of order

spec fn place_for(entry: Entry, sorted: [Entry]) -> Int {
  claim 0 <= result <= sorted.size
  claim every at in result..sorted.size { goes_before(entry, sorted[at]) }
  claim result == 0 or not goes_before(entry, sorted[result - 1])

  last = sorted.last() else return 0
  if goes_before(entry, last) { place_for(entry, sorted[..sorted.size - 1]) } else { sorted.size }
}

proof fn goes_in_its_place(sorted: [Entry], entry: Entry) {
  about with_entry(sorted, entry)
  claim identical(
    with_entry(sorted, entry),
    sorted[..place_for(entry, sorted)] + [entry] + sorted[place_for(entry, sorted)..],
  )

  if sorted.size > 0 { goes_in_its_place(sorted[..sorted.size - 1], entry) }
}

// Where in the ledger each entry of `in_order` came from.
spec fn sources(entries: [Entry]) -> [Int] {
  claim result.size == entries.size

  last = entries.last() else return []
  rest = entries[..entries.size - 1]
  at = place_for(last, in_order(rest))
  sources(rest)[..at] + [rest.size] + sources(rest)[at..]
}

pub proof fn in_order_sorts(entries: [Entry]) {
  claim is_in_order(in_order(entries))

  if entries.size > 0 { in_order_sorts(entries[..entries.size - 1]) }
}

proof fn sources_are_right(entries: [Entry]) {
  claim every at, source in sources(entries) {
    0 <= source < entries.size and identical(in_order(entries)[at], entries[source])
  }

  if entries.size > 0 { sources_are_right(entries[..entries.size - 1]) }
}

proof fn each_is_a_source_once(entries: [Entry], source: Int) {
  claim sources(entries).count_of(source) == if 0 <= source < entries.size { 1 } else { 0 }

  if entries.size > 0 { each_is_a_source_once(entries[..entries.size - 1], source) }
}

proof fn ties_stay_put(entries: [Entry]) {
  claim every later in 0..entries.size {
    every earlier in 0..later {
      sources(entries)[earlier] < sources(entries)[later]
        or goes_before(in_order(entries)[earlier], in_order(entries)[later])
    }
  }

  if entries.size > 0 {
    ties_stay_put(entries[..entries.size - 1])
    sources_are_right(entries[..entries.size - 1])
  }
}

proof fn in_order_is_a_stable_sort(entries: [Entry]) {
  claim in_order(entries).sorted((one, other) => goes_before(one, other))
  claim keeps_ties(in_order(entries), entries, (one, other) => goes_before(one, other))

  in_order_sorts(entries)
  sources_are_right(entries)
  ties_stay_put(entries)
  prove every source in 0..entries.size { sources(entries).count_of(source) == 1 } by {
    each_is_a_source_once(entries, source)
  }

  keeps_ties_by_indexes(
    in_order(entries),
    entries,
    sources(entries),
    (one, other) => goes_before(one, other),
  )
}
