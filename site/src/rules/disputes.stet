// The proof that disputed amounts stay in the balance, but never raise a customer on the call list.
import ./account { Account, Credit, Payment, adds_prepayments, are_more_disputed, prepaid }
import ./bands { Band, open_in }
import ./books { Books, agrees_with, entries_of, rebuild }
import ./call_list { CallList, is_ranked, outcome_in }
import ./debt { Debt }
import ./diary { Diary, Filed }
import ./habit { cent_days_of, cents_of, earlier_delays, recent_days, usual_delay }
import ./ledger { Day, Entry }
import ./order { goes_before, in_order, in_order_sorts, is_in_order, with_entry }
import ./outcome { Listing, old_debt, outcome_for, to_chase }
import ./promises { FollowUp }

part proofs/disputed_ledgers, proofs/disputed_places, proofs/disputed_slip

// Whether `ledger` is `plain` with any number of this customer's disputes put in, anywhere.
pub spec fn adds_disputes(ledger: [Entry], plain: [Entry], customer: Str) -> Bool {
  last = ledger.last() else return plain.size == 0
  rest = ledger[..ledger.size - 1]
  (last.kind is :dispute and last.customer == customer and adds_disputes(rest, plain, customer))
    or (plain.size > 0
      and identical(plain[plain.size - 1], last)
      and adds_disputes(rest, plain[..plain.size - 1], customer))
}

// That takes in the plainest case, of one dispute between any entries at all.
pub proof fn a_dispute_can_go_anywhere(earlier: [Entry], dispute: Entry, later: [Entry]) {
  require dispute.kind is :dispute
  claim adds_disputes(earlier + [dispute] + later, earlier + later, dispute.customer)

  if later.size == 0 {
    adding_none_counts(earlier, dispute.customer)
  } else {
    a_dispute_can_go_anywhere(earlier, dispute, later[..later.size - 1])
  }
}

// On any day, everyone owes the same with the disputes as without them, and in the same bands.
pub proof fn disputes_stay_in_the_balance(
  ledger: [Entry],
  plain: [Entry],
  customer: Str,
  day: Day,
) {
  require adds_disputes(ledger, plain, customer)
  claim every one in rebuild(ledger, day).accounts, other in rebuild(plain, day).accounts {
    if one.customer == other.customer {
      one.owed == other.owed and every band: Band {
        open_in(one.invoices, day, band) == open_in(other.invoices, day, band)
      }
    }
  } by {
    rebuilding_keeps_disputes(ledger, plain, customer, day)
    accounts_compare(rebuild(ledger, day), rebuild(plain, day), customer, one, other)
  }
}

// If the customer is on any day's list, they'd have been on it without their disputes too, at that
// place or a higher one, with at least as much slip, old debt and money to chase. That's so
// whatever calls have been logged.
pub proof fn disputes_never_raise_a_customer(
  ledger: [Entry],
  plain: [Entry],
  log: [Filed],
  customer: Str,
  day: Day,
) {
  spec books = rebuild(ledger, day)
  spec plain_books = rebuild(plain, day)
  spec rows = CallList(books.accounts, Diary(log, books)).listed
  spec plain_rows = CallList(plain_books.accounts, Diary(log, plain_books)).listed

  require adds_disputes(ledger, plain, customer)

  claim every place, row in rows {
    if row.customer == customer { is_listed_as_high(row, place, plain_rows) }
  } by {
    rebuilding_keeps_disputes(ledger, plain, customer, day)
    disputes_leave_the_payments(books.entries, plain_books.entries, customer)
    lists_compare(books, plain_books, rows, plain_rows, customer, Diary(log, books))
    the_place_is_no_higher(rows, plain_rows, place)
  }
}

spec fn is_listed_as_high(row: Listing, place: Int, rows: [Listing]) -> Bool {
  any at, other in rows { at <= place and is_no_worse(row, other) }
}

spec fn is_no_worse(row: Listing, other: Listing) -> Bool {
  row.customer == other.customer
    and row.section == other.section
    and row.old_debt <= other.old_debt
    and row.slip() <= other.slip()
    and row.to_chase <= other.to_chase
}

// If the customer is on the list after a dispute, then they were on it before, with at least as
// much slip, old debt and money to chase, and in the same section. Those and their name are all
// that the list is ordered by.
pub proof fn a_dispute_never_raises(
  before: Account,
  after: Account,
  day: Day,
  follow_up: FollowUp,
) {
  require after.is_more_disputed_than(before)
  claim after.owed == before.owed
  claim if outcome_for(after, day, follow_up).listing() is some(row) {
    outcome_for(before, day, follow_up).listing() is some(earlier)
      and row.section == earlier.section
      and row.old_debt <= earlier.old_debt
      and row.slip() <= earlier.slip()
      and row.to_chase <= earlier.to_chase
  }

  prove to_chase(after, day) <= to_chase(before, day)
  prove old_debt(after, day, follow_up.promised) <= old_debt(before, day, follow_up.promised)

  disputes_keep_the_usual_delay(before, after, day)
  if usual_delay(before, day) is some(usual) {
    disputes_lower_slip(before, after, day, usual)
    disputes_keep_the_plain_slip(before, after, day, usual)
    the_plain_slip_is_the_most(before, day, usual)
  }
}

// Someone who never disputed anything, and is listed for old debt, is always ahead of the ranking.
pub proof fn only_disputes_keep_an_old_debt_down(account: Account, day: Day, follow_up: FollowUp) {
  require never_disputed(account)
  claim if outcome_for(account, day, follow_up).listing() is some(row) {
    (row.reason is :old_debt) == (row.section is :ahead_of_ranking)
  }

  if usual_delay(account, day) is some(usual) { the_plain_slip_is_the_most(account, day, usual) }
}

spec fn never_disputed(account: Account) -> Bool {
  (every it in account.invoices { not it.open.was_questioned() })
    and every it in account.payments { not it.part.was_questioned() }
}

// These say what `habit.slip` works out, in a proof's numbers, which can't overflow.
pub spec fn defined_slip(account: Account, day: Day, usual: Int) -> Int {
  weight = cents(account, day, usual)
  if weight > 0 { cent_days(account, day, usual) / weight } else { 0 }
}

// The same average, with every late day of every cent counted.
pub spec fn defined_plain_slip(account: Account, day: Day, usual: Int) -> Int {
  weight = cents(account, day, usual)
  if weight > 0 { plain_cent_days(account, day, usual) / weight } else { 0 }
}

spec fn plain_cent_days(account: Account, day: Day, usual: Int) -> Int {
  recent = account.payments.filter(it => it.paid_on > day - recent_days)
  recent.sum(it => it.part.total * max(it.paid_on - it.due - usual, 0))
    + account.invoices.sum(it => it.open.total * max(day - it.due - usual, 0))
}

spec fn cents(account: Account, day: Day, usual: Int) -> Int {
  account.payments.filter(it => it.paid_on > day - recent_days).sum(it => it.part.total)
    + account.invoices.sum(it => if day > it.due + usual { it.open.total } else { 0 })
}

spec fn cent_days(account: Account, day: Day, usual: Int) -> Int {
  paid_cent_days(account, day, usual) + open_cent_days(account, day, usual)
}

pub spec fn paid_cent_days(account: Account, day: Day, usual: Int) -> Int {
  recent = account.payments.filter(it => it.paid_on > day - recent_days)
  recent.sum(it => it.part.day_by_day(it.due + usual, it.paid_on))
}

pub spec fn open_cent_days(account: Account, day: Day, usual: Int) -> Int {
  account.invoices.sum(it => it.open.day_by_day(it.due + usual, day))
}
