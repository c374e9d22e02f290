// The steps that the claims in hindsight.stet rest on.
part of hindsight

spec fn up_to(entries: [Entry], day: Day) -> [Entry] { entries.filter(it => it.recorded <= day) }

proof fn the_past_is_a_part(ledger: [Entry], then: Day, day: Day) {
  require then <= day
  claim identical(in_order(up_to(ledger, then)), up_to(in_order(up_to(ledger, day)), then))

  the_earlier_cut_wins(ledger, then, day)
  cutting_keeps_order(up_to(ledger, day), then)
}

proof fn the_earlier_cut_wins(entries: [Entry], then: Day, day: Day) {
  require then <= day
  claim identical(up_to(up_to(entries, day), then), up_to(entries, then))

  if entries.size > 0 { the_earlier_cut_wins(entries[..entries.size - 1], then, day) }
}

proof fn cutting_keeps_own_entries(entries: [Entry], customer: Str, day: Day) {
  claim identical(
    entries_of(up_to(entries, day), customer),
    up_to(entries_of(entries, customer), day),
  )

  if entries.size > 0 {
    cutting_keeps_own_entries(entries[..entries.size - 1], customer, day)
  }
}

proof fn cutting_keeps_order(entries: [Entry], day: Day) {
  claim identical(in_order(up_to(entries, day)), up_to(in_order(entries), day))

  if entries.size == 0 { return }
  rest = entries[..entries.size - 1]
  cutting_keeps_order(rest, day)
  cutting_keeps_a_place(in_order(rest), entries[entries.size - 1], day)
}

proof fn cutting_keeps_a_place(sorted: [Entry], entry: Entry, day: Day) {
  claim identical(
    up_to(with_entry(sorted, entry), day),
    if entry.recorded <= day { with_entry(up_to(sorted, day), entry) } else { up_to(sorted, day) },
  )

  if sorted.size > 0 { cutting_keeps_a_place(sorted[..sorted.size - 1], entry, day) }
}

proof fn books_look_back(now: Books, past: Books, then: Day, band: Band) {
  require identical(past.entries, up_to(now.entries, then))
  claim every at, account in now.accounts { looks_back_to(account, past, then, band) } by {
    an_account_looks_back(now, past, at, then, band)
  }

  claim every account in past.accounts { is_still_on(account, now) }
}

proof fn an_account_looks_back(now: Books, past: Books, at: Int, then: Day, band: Band) {
  require identical(past.entries, up_to(now.entries, then)) and 0 <= at < now.accounts.size
  claim looks_back_to(now.accounts[at], past, then, band)

  account = now.accounts[at]
  own = entries_of(now.entries, account.customer)
  cutting_keeps_own_entries(now.entries, account.customer, then)
  prove identical(entries_of(past.entries, account.customer), up_to(own, then))
  own_entries_are_in_order(now.entries, account.customer)
  if past.accounts.first_where(it => it.customer == account.customer) is some(earlier) {
    prove agrees_with(earlier, up_to(own, then))
    prove own[0].recorded <= then
    later_entries_hold_nothing(own, account, earlier, then, band)
  } else {
    a_newcomer_held_nothing(own, account, then, band)
  }
}

proof fn own_entries_are_in_order(entries: [Entry], customer: Str) {
  require is_in_order(entries)
  claim is_in_order(entries_of(entries, customer))
}

proof fn later_entries_hold_nothing(
  own: [Entry],
  account: Account,
  earlier: Account,
  then: Day,
  band: Band,
) {
  require is_in_order(own) and account.comes_from(own) and earlier.comes_from(up_to(own, then))
  decreases own.size
  claim held_by(account, then, band) == open_in(earlier.invoices, then, band)

  if own.last() is some(last) and last.recorded > then {
    rest = own[..own.size - 1]
    prove every before: Account {
      if before.comes_from(rest) and account.follows(before, last) {
        held_by(account, then, band) == open_in(earlier.invoices, then, band)
      }
    } by {
      later_entries_hold_nothing(rest, before, earlier, then, band)
      a_later_entry_holds_nothing(before, account, last, then, band)
    }
  } else {
    all_is_known_by(own, account, then)

    // The same entries give the same invoices, as two ledgers do that differ by no disputes.
    adding_none_counts(own, "")
    replaying_keeps_disputes(own, own, "", account, earlier)
  }
}

proof fn a_newcomer_held_nothing(own: [Entry], account: Account, then: Day, band: Band) {
  require account.comes_from(own) and every entry in own { entry.recorded > then }
  decreases own.size
  claim held_by(account, then, band) == 0

  if own.size == 0 { return }
  (rest, last) = (own[..own.size - 1], own[own.size - 1])
  prove every before: Account {
    if before.comes_from(rest) and account.follows(before, last) {
      held_by(account, then, band) == 0
    }
  } by {
    a_newcomer_held_nothing(rest, before, then, band)
    a_later_entry_holds_nothing(before, account, last, then, band)
  }
}

proof fn a_later_entry_holds_nothing(
  before: Account,
  after: Account,
  entry: Entry,
  then: Day,
  band: Band,
) {
  require after.follows(before, entry) and entry.recorded > then
  claim held_by(after, then, band) == held_by(before, then, band)
}

spec fn is_known_by(account: Account, day: Day) -> Bool {
  every it in account.invoices { it.recorded <= day and it.was_open(day) == it.open.total }
}

proof fn all_is_known_by(own: [Entry], account: Account, day: Day) {
  require account.comes_from(own) and every entry in own { entry.recorded <= day }
  decreases own.size
  claim is_known_by(account, day)

  if own.size == 0 { return }
  (rest, last) = (own[..own.size - 1], own[own.size - 1])
  prove every before: Account {
    if before.comes_from(rest) and account.follows(before, last) { is_known_by(account, day) }
  } by {
    all_is_known_by(rest, before, day)
  }
}
