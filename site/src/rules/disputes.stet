// The proof that disputed amounts stay in the balance, but never raise a customer on the call list.
import ./account { Account, Credit, PaymentPart, adds_prepayments, are_more_disputed, prepaid }
import ./bands { Band, open_in }
import ./books { Books, agrees_with, entries_of, rebuild }
import ./call_list { CallList, is_ranked, outcome_in }
import ./debt { Debt }
import ./diary { Diary, Filed }
import ./habit {
  averaged_cents, cent_days, cent_days_of, cent_days_without_disputes, cents_of, defined_slip,
  defined_slip_without_disputes, earlier_delays, open_cent_days, paid_cent_days, recent_days,
  usual_delay,
}
import ./ledger { Day, Entry }
import ./order { goes_before, in_order, in_order_sorts, is_in_order, with_entry }
import ./outcome { Listing, old_debt, outcome_for, to_chase }
import ./promises { FollowUp }

part proofs/disputed_ledgers, proofs/disputed_places, proofs/disputed_slip

// Whether `ledger` is `without`, with any number of this customer's disputes put in, anywhere.
pub spec fn adds_disputes(ledger: [Entry], without: [Entry], customer: Str) -> Bool {
  last = ledger.last() else return without.size == 0
  rest = ledger[..ledger.size - 1]
  (last.kind is :dispute and last.customer == customer and adds_disputes(rest, without, customer))
    or (without.size > 0
      and identical(without[without.size - 1], last)
      and adds_disputes(rest, without[..without.size - 1], customer))
}

// That takes in the simplest case, of one dispute between any entries at all.
pub proof fn a_dispute_can_go_anywhere(earlier: [Entry], dispute: Entry, later: [Entry]) {
  require dispute.kind is :dispute
  claim adds_disputes(earlier + [dispute] + later, earlier + later, dispute.customer)

  if later.size == 0 {
    adding_none_counts(earlier, dispute.customer)
  } else {
    a_dispute_can_go_anywhere(earlier, dispute, later[..later.size - 1])
  }
}

// On any day, everyone owes the same with the disputes as without them, and in the same bands.
pub proof fn disputes_stay_in_the_balance(
  ledger: [Entry],
  without: [Entry],
  customer: Str,
  day: Day,
) {
  require adds_disputes(ledger, without, customer)
  claim every one in rebuild(ledger, day).accounts, other in rebuild(without, day).accounts {
    if one.customer == other.customer {
      one.owed == other.owed and every band: Band {
        open_in(one.invoices, day, band) == open_in(other.invoices, day, band)
      }
    }
  } by {
    rebuilding_keeps_disputes(ledger, without, customer, day)
    accounts_compare(rebuild(ledger, day), rebuild(without, day), customer, one, other)
  }
}

// If the customer is on any day's list, they'd have been on it without their disputes too, at that
// place or a higher one, with at least as much slip, old debt and money to chase. That's so
// whatever calls have been logged.
pub proof fn disputes_never_raise_a_customer(
  ledger: [Entry],
  without: [Entry],
  log: [Filed],
  customer: Str,
  day: Day,
) {
  spec books = rebuild(ledger, day)
  spec books_without = rebuild(without, day)
  spec rows = CallList(books.accounts, Diary(log, books)).listed
  spec rows_without = CallList(books_without.accounts, Diary(log, books_without)).listed

  require adds_disputes(ledger, without, customer)

  claim every place, row in rows {
    if row.customer == customer { is_listed_as_high(row, place, rows_without) }
  } by {
    rebuilding_keeps_disputes(ledger, without, customer, day)
    disputes_leave_the_payments(books.entries, books_without.entries, customer)
    lists_compare(books, books_without, rows, rows_without, customer, Diary(log, books))
    the_place_is_no_higher(rows, rows_without, place)
  }
}

spec fn is_listed_as_high(row: Listing, place: Int, rows: [Listing]) -> Bool {
  any at, other in rows { at <= place and is_no_worse(row, other) }
}

spec fn is_no_worse(row: Listing, other: Listing) -> Bool {
  row.customer == other.customer
    and row.section == other.section
    and row.old_debt <= other.old_debt
    and row.slip() <= other.slip()
    and row.to_chase <= other.to_chase
}

// Someone who never disputed anything, and is listed for old debt, is always ahead of the ranking.
pub proof fn only_disputes_keep_an_old_debt_down(account: Account, day: Day, follow_up: FollowUp) {
  require never_disputed(account)
  claim if outcome_for(account, day, follow_up).listing() is some(row) {
    (row.reason is :old_debt) == (row.section is :ahead_of_ranking)
  }

  if usual_delay(account, day) is some(usual) {
    the_slip_without_disputes_is_the_most(account, day, usual)
  }
}

spec fn never_disputed(account: Account) -> Bool {
  (every it in account.invoices { not it.open.was_questioned() })
    and every it in account.payment_parts { not it.paid.was_questioned() }
}
