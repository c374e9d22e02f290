// The steps from two books' accounts to a customer's place on their two call lists.
part of disputes

spec fn is_list_for(rows: [Listing], accounts: [Account], diary: Diary) -> Bool {
  is_permutation(rows, accounts.filter_map(account => outcome_in(diary, account).listing()))
    and every account in accounts { outcome_in(diary, account) returns _ }
}

spec fn is_matched(row: Listing, rows: [Listing]) -> Bool {
  any other in rows { is_no_worse(row, other) }
}

// Nobody is listed twice, nobody's figures are worse, and only the customer's can be better.
spec fn differ_only_in(rows: [Listing], without: [Listing], customer: Str) -> Bool {
  rows.all_distinct(it => it.customer)
    and without.all_distinct(it => it.customer)
    and (every row in rows { is_matched(row, without) })
    and every row in without { row.customer == customer or is_matched(row, rows) }
}

proof fn lists_compare(
  books: Books,
  without: Books,
  rows: [Listing],
  rows_without: [Listing],
  customer: Str,
  diary: Diary,
) {
  require adds_disputes(books.entries, without.entries, customer)
  require is_list_for(rows, books.accounts, diary)
    and is_list_for(rows_without, without.accounts, diary)
  claim differ_only_in(rows, rows_without, customer)

  each_row_has_an_account(rows, books.accounts, diary)
  each_row_has_an_account(rows_without, without.accounts, diary)
  prove every at, one in books.accounts {
    if outcome_in(diary, one).listing() is some(row) { is_matched(row, rows_without) }
  } by {
    is_listed_without_disputes(books, without, rows_without, customer, diary, at)
  }

  prove every at, other in without.accounts {
    if other.customer != customer and outcome_in(diary, other).listing() is some(row) {
      is_matched(row, rows)
    }
  } by {
    others_are_still_listed(books, without, rows, customer, diary, at)
  }
}

spec fn has_all_rows(rows: [Listing], accounts: [Account], diary: Diary) -> Bool {
  every account in accounts {
    outcome_in(diary, account) returns _
      and if outcome_in(diary, account).listing() is some(row) {
        any it in rows { identical(it, row) }
      }
  }
}

proof fn each_row_has_an_account(rows: [Listing], accounts: [Account], diary: Diary) {
  require is_list_for(rows, accounts, diary) and accounts.all_distinct(it => it.customer)
  claim rows.all_distinct(it => it.customer)
  claim has_all_rows(rows, accounts, diary)
  claim every row in rows {
    any account in accounts { identical(outcome_in(diary, account).listing(), some(row)) }
  }

  nobody_is_listed_twice(accounts, diary)
}

proof fn nobody_is_listed_twice(accounts: [Account], diary: Diary) {
  spec rows = accounts.filter_map(it => outcome_in(diary, it).listing())

  require accounts.all_distinct(it => it.customer)
  require every account in accounts { outcome_in(diary, account) returns _ }

  claim every row in rows {
    any account in accounts { account.customer == row.customer }
  }

  claim rows.all_distinct(it => it.customer)

  if accounts.size > 0 { nobody_is_listed_twice(accounts[..accounts.size - 1], diary) }
}

// If an account is listed after a dispute, then it was listed before, with at least as much slip,
// old debt and money to chase, and in the same section. Those and the name are all that the list is
// ordered by.
proof fn outcomes_compare(before: Account, after: Account, day: Day, follow_up: FollowUp) {
  require after.is_more_disputed_than(before)
  claim after.owed == before.owed
  claim if outcome_for(after, day, follow_up).listing() is some(row) {
    outcome_for(before, day, follow_up).listing() is some(earlier)
      and row.section == earlier.section
      and row.old_debt <= earlier.old_debt
      and row.slip() <= earlier.slip()
      and row.to_chase <= earlier.to_chase
  }

  prove to_chase(after, day) <= to_chase(before, day)
  prove old_debt(after, day, follow_up.promised) <= old_debt(before, day, follow_up.promised)

  disputes_keep_the_usual_delay(before, after, day)
  if usual_delay(before, day) is some(usual) {
    disputes_lower_slip(before, after, day, usual)
    the_slip_without_disputes_is_the_same(before, after, day, usual)
    the_slip_without_disputes_is_the_most(before, day, usual)
  }
}

proof fn is_listed_without_disputes(
  books: Books,
  without: Books,
  rows_without: [Listing],
  customer: Str,
  diary: Diary,
  at: Int,
) {
  require adds_disputes(books.entries, without.entries, customer)
    and has_all_rows(rows_without, without.accounts, diary)
  require 0 <= at < books.accounts.size
  claim if outcome_in(diary, books.accounts[at]).listing() is some(row) {
    is_matched(row, rows_without)
  }

  one = books.accounts[at]
  if without.accounts.first_where(it => it.customer == one.customer) is some(other) {
    accounts_compare(books, without, customer, one, other)
    outcomes_compare(other, one, diary.day, diary.follow_up(one.customer))
  } else {
    // An account that has nothing but disputes owes nothing, so it isn't called.
    prove entries_of(without.entries, one.customer).size == 0
    disputes_add_nothing(books.entries, without.entries, customer, one.customer)
  }
}

proof fn disputes_add_nothing(ledger: [Entry], without: [Entry], customer: Str, name: Str) {
  require adds_disputes(ledger, without, customer)
  claim entries_of(ledger, name).sum(it => it.effect())
    == entries_of(without, name).sum(it => it.effect())

  if ledger.size > 0 {
    disputes_add_nothing(
      ledger[..ledger.size - 1],
      rest_without(ledger, without, customer),
      customer,
      name,
    )
  }
}

proof fn others_are_still_listed(
  books: Books,
  without: Books,
  rows: [Listing],
  customer: Str,
  diary: Diary,
  at: Int,
) {
  require adds_disputes(books.entries, without.entries, customer)
    and has_all_rows(rows, books.accounts, diary)
  require 0 <= at < without.accounts.size and without.accounts[at].customer != customer
  claim if outcome_in(diary, without.accounts[at]).listing() is some(row) { is_matched(row, rows) }

  other = without.accounts[at]
  others_have_the_same_entries(books.entries, without.entries, customer, other.customer)
  prove entries_of(books.entries, other.customer).size > 0
  if books.accounts.first_where(it => it.customer == other.customer) is some(one) {
    accounts_compare(books, without, customer, one, other)
    outcomes_compare(one, other, diary.day, diary.follow_up(one.customer))
  }
}

// Everyone who was ahead of the customer still is, so there are at least as many ahead of them.
proof fn the_place_is_no_higher(rows: [Listing], without: [Listing], place: Int) {
  require 0 <= place < rows.size and differ_only_in(rows, without, rows[place].customer)
  require is_ranked(rows) and is_ranked(without)
  claim is_listed_as_high(rows[place], place, without)

  if without.find_where(it => is_no_worse(rows[place], it)) is some(was) {
    ahead = rows[..place].map(it => it.customer)

    pigeonhole(without[..was], it => it.customer, ahead)
  }
}
