// The steps that follow added disputes through `rebuild`: its filter, its sort and each entry.
part of disputes

pub proof fn adding_none_counts(ledger: [Entry], customer: Str) {
  claim adds_disputes(ledger, ledger, customer)

  if ledger.size > 0 { adding_none_counts(ledger[..ledger.size - 1], customer) }
}

proof fn rebuilding_keeps_disputes(ledger: [Entry], without: [Entry], customer: Str, day: Day) {
  require adds_disputes(ledger, without, customer)
  claim adds_disputes(rebuild(ledger, day).entries, rebuild(without, day).entries, customer)

  filtering_keeps_disputes(ledger, without, customer, it => it.recorded <= day)
  sorting_keeps_disputes(
    ledger.filter(it => it.recorded <= day),
    without.filter(it => it.recorded <= day),
    customer,
  )
}

proof fn filtering_keeps_disputes(
  ledger: [Entry],
  without: [Entry],
  customer: Str,
  keep: fn(Entry) -> Bool,
) {
  require adds_disputes(ledger, without, customer)
  claim adds_disputes(ledger.filter(keep), without.filter(keep), customer)

  if ledger.size == 0 { return }
  rest = ledger[..ledger.size - 1]
  filtering_keeps_disputes(rest, rest_without(ledger, without, customer), customer, keep)
}

// What's left of `without` when the ledger's last entry is taken off.
spec fn rest_without(ledger: [Entry], without: [Entry], customer: Str) -> [Entry] {
  require ledger.size > 0 and adds_disputes(ledger, without, customer)
  claim adds_disputes(ledger[..ledger.size - 1], result, customer)

  last = ledger[ledger.size - 1]
  is_added = last.kind is :dispute
    and last.customer == customer
    and adds_disputes(ledger[..ledger.size - 1], without, customer)
  if is_added { without } else { without[..without.size - 1] }
}

proof fn sorting_keeps_disputes(ledger: [Entry], without: [Entry], customer: Str) {
  require adds_disputes(ledger, without, customer)
  claim adds_disputes(in_order(ledger), in_order(without), customer)

  if ledger.size == 0 { return }
  rest = ledger[..ledger.size - 1]
  fewer = rest_without(ledger, without, customer)
  sorting_keeps_disputes(rest, fewer, customer)
  in_order_sorts(rest)
  inserting_keeps_disputes(in_order(rest), in_order(fewer), customer, ledger[ledger.size - 1])
}

proof fn inserting_keeps_disputes(ledger: [Entry], without: [Entry], customer: Str, entry: Entry) {
  require adds_disputes(ledger, without, customer) and is_in_order(ledger)
  claim adds_disputes(with_entry(ledger, entry), with_entry(without, entry), customer)
  claim if entry.kind is :dispute and entry.customer == customer {
    adds_disputes(with_entry(ledger, entry), without, customer)
  }

  if ledger.size == 0 { return }
  if goes_before(entry, ledger[ledger.size - 1]) {
    inserting_keeps_disputes(
      ledger[..ledger.size - 1],
      rest_without(ledger, without, customer),
      customer,
      entry,
    )
  } else {
    nothing_is_taken_out(ledger, without, customer)
  }
}

proof fn nothing_is_taken_out(ledger: [Entry], without: [Entry], customer: Str) {
  require adds_disputes(ledger, without, customer)
  claim every entry in without {
    any it in ledger { identical(it, entry) }
  }

  if ledger.size > 0 {
    nothing_is_taken_out(
      ledger[..ledger.size - 1],
      rest_without(ledger, without, customer),
      customer,
    )
  }
}

proof fn others_have_the_same_entries(
  ledger: [Entry],
  without: [Entry],
  customer: Str,
  other: Str,
) {
  require adds_disputes(ledger, without, customer) and other != customer
  claim identical(entries_of(ledger, other), entries_of(without, other))

  if ledger.size > 0 {
    others_have_the_same_entries(
      ledger[..ledger.size - 1],
      rest_without(ledger, without, customer),
      customer,
      other,
    )
  }
}

proof fn disputes_leave_the_payments(ledger: [Entry], without: [Entry], customer: Str) {
  require adds_disputes(ledger, without, customer)
  claim identical(
    ledger.filter(it => it.kind is :payment),
    without.filter(it => it.kind is :payment),
  )

  if ledger.size > 0 {
    disputes_leave_the_payments(
      ledger[..ledger.size - 1],
      rest_without(ledger, without, customer),
      customer,
    )
  }
}

proof fn accounts_compare(
  books: Books,
  without: Books,
  customer: Str,
  one: Account,
  other: Account,
) {
  require adds_disputes(books.entries, without.entries, customer)
  require agrees_with(one, entries_of(books.entries, one.customer))
  require agrees_with(other, entries_of(without.entries, one.customer))
  claim one.is_more_disputed_than(other)
  claim one.customer == customer or other.is_more_disputed_than(one)

  own = entries_of(books.entries, one.customer)
  filtering_keeps_disputes(
    books.entries,
    without.entries,
    customer,
    it => it.customer == one.customer,
  )
  replaying_keeps_disputes(own, entries_of(without.entries, one.customer), customer, one, other)
  if one.customer != customer {
    others_have_the_same_entries(books.entries, without.entries, customer, one.customer)

    // Anyone else's two accounts compare the other way too, so their figures are equal.
    replaying_keeps_disputes(own, own, customer, other, one)
  }
}

pub proof fn replaying_keeps_disputes(
  ledger: [Entry],
  without: [Entry],
  customer: Str,
  one: Account,
  other: Account,
) {
  require adds_disputes(ledger, without, customer)
    and one.comes_from(ledger)
    and other.comes_from(without)
  decreases ledger.size
  claim one.is_more_disputed_than(other)

  if ledger.size == 0 { return }
  last = ledger[ledger.size - 1]
  rest = ledger[..ledger.size - 1]
  fewer = rest_without(ledger, without, customer)
  if fewer.size == without.size {
    prove every before: Account {
      if before.comes_from(rest) and one.follows(before, last) { one.is_more_disputed_than(other) }
    } by {
      replaying_keeps_disputes(rest, fewer, customer, before, other)

      // The last entry is a dispute that only this ledger has.
      a_dispute_adds_more(before, one, other, last)
    }
  } else {
    prove every before: Account, other_before: Account {
      if before.comes_from(rest)
          and one.follows(before, last)
          and other_before.comes_from(fewer)
          and other.follows(other_before, last) {
        one.is_more_disputed_than(other)
      }
    } by {
      replaying_keeps_disputes(rest, fewer, customer, before, other_before)

      // The last entry is in both ledgers.
      an_entry_keeps_disputes(before, one, other_before, other, last)
    }
  }
}

proof fn a_dispute_adds_more(before: Account, after: Account, other: Account, entry: Entry) {
  require entry.kind is :dispute
    and after.follows(before, entry)
    and before.is_more_disputed_than(other)
  claim after.is_more_disputed_than(other)
}

// This is the heart of it. Whatever is recorded on two accounts, the more disputed one stays so.
proof fn an_entry_keeps_disputes(
  before: Account,
  after: Account,
  other_before: Account,
  other_after: Account,
  entry: Entry,
) {
  require after.follows(before, entry) and other_after.follows(other_before, entry)
  require before.is_more_disputed_than(other_before)
  claim after.is_more_disputed_than(other_after)

  if entry.kind is :invoice(due) {
    prepaying_keeps_disputes(
      after.payment_parts, before.payment_parts, other_after.payment_parts,
      other_before.payment_parts, before.credits, entry, due,
    )
    return
  }

  prove before.invoices.find_last_where(it => it.number == entry.invoice)
    == other_before.invoices.find_last_where(it => it.number == entry.invoice)

  at = before.invoices.find_last_where(it => it.number == entry.invoice) else return
  taken = before.unapplied - entry.effect() - after.unapplied
  if entry.kind is :allocation {
    allocating_keeps_disputes(before, after, other_before, other_after, at, entry.dated, taken)
  }
}

proof fn prepaying_keeps_disputes(
  after: [PaymentPart],
  before: [PaymentPart],
  other_after: [PaymentPart],
  other_before: [PaymentPart],
  credits: [Credit],
  entry: Entry,
  due: Day,
) {
  require adds_prepayments(after, before, credits, entry, due)
  require adds_prepayments(other_after, other_before, credits, entry, due)
  require are_more_disputed(before, other_before)
  decreases credits.size
  claim are_more_disputed(after, other_after)

  last = credits.last() else return
  earlier = credits[..credits.size - 1]
  made = if last.is_payment and prepaid(credits, entry) != prepaid(earlier, entry) { 1 } else { 0 }
  prepaying_keeps_disputes(
    after[..after.size - made],
    before,
    other_after[..other_after.size - made],
    other_before,
    earlier,
    entry,
    due,
  )
}

proof fn allocating_keeps_disputes(
  before: Account,
  after: Account,
  other_before: Account,
  other_after: Account,
  at: Int,
  dated: Day,
  left: Int,
) {
  require after.allocates(before, at, dated, left)
  require other_after.allocates(other_before, at, dated, left)
  require before.is_more_disputed_than(other_before)
  decreases left
  claim after.is_more_disputed_than(other_after)

  if left <= 0 { return }
  prove every next: Account, other_next: Account {
    taken = before.unapplied - next.unapplied
    if taken > 0
        and next.draws(before, at, dated, left)
        and other_next.draws(other_before, at, dated, left)
        and after.allocates(next, at, dated, left - taken)
        and other_after.allocates(
          other_next,
          at,
          dated,
          left - (other_before.unapplied - other_next.unapplied),
        ) {
      after.is_more_disputed_than(other_after)
    }
  } by {
    drawing_keeps_disputes(before, next, other_before, other_next, at, dated, left)
    rest = left - (before.unapplied - next.unapplied)
    allocating_keeps_disputes(next, after, other_next, other_after, at, dated, rest)
  }
}

proof fn drawing_keeps_disputes(
  before: Account,
  after: Account,
  other_before: Account,
  other_after: Account,
  at: Int,
  dated: Day,
  most: Int,
) {
  require after.draws(before, at, dated, most) and other_after.draws(other_before, at, dated, most)
  require before.is_more_disputed_than(other_before)
  claim after.is_more_disputed_than(other_after)
}
