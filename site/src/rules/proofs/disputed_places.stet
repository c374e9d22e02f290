// The steps from two books' accounts to a customer's place on their two call lists.
part of disputes

spec fn is_list_for(rows: [Listing], accounts: [Account], diary: Diary) -> Bool {
  is_permutation(rows, accounts.filter_map(account => outcome_in(diary, account).listing()))
    and every account in accounts { outcome_in(diary, account) returns _ }
}

spec fn is_matched(row: Listing, rows: [Listing]) -> Bool {
  any other in rows { is_no_worse(row, other) }
}

// Nobody is listed twice, nobody's figures are worse, and only the customer's can be better.
spec fn differ_only_in(rows: [Listing], plain: [Listing], customer: Str) -> Bool {
  rows.all_distinct(it => it.customer)
    and plain.all_distinct(it => it.customer)
    and (every row in rows { is_matched(row, plain) })
    and every row in plain { row.customer == customer or is_matched(row, rows) }
}

proof fn lists_compare(
  books: Books,
  plain: Books,
  rows: [Listing],
  plain_rows: [Listing],
  customer: Str,
  diary: Diary,
) {
  require adds_disputes(books.entries, plain.entries, customer)
  require is_list_for(rows, books.accounts, diary)
    and is_list_for(plain_rows, plain.accounts, diary)
  claim differ_only_in(rows, plain_rows, customer)

  each_row_has_an_account(rows, books.accounts, diary)
  each_row_has_an_account(plain_rows, plain.accounts, diary)
  prove every at, one in books.accounts {
    if outcome_in(diary, one).listing() is some(row) { is_matched(row, plain_rows) }
  } by {
    is_listed_without_disputes(books, plain, plain_rows, customer, diary, at)
  }

  prove every at, other in plain.accounts {
    if other.customer != customer and outcome_in(diary, other).listing() is some(row) {
      is_matched(row, rows)
    }
  } by {
    others_are_still_listed(books, plain, rows, customer, diary, at)
  }
}

spec fn has_all_rows(rows: [Listing], accounts: [Account], diary: Diary) -> Bool {
  every account in accounts {
    outcome_in(diary, account) returns _
      and if outcome_in(diary, account).listing() is some(row) {
        any it in rows { identical(it, row) }
      }
  }
}

proof fn each_row_has_an_account(rows: [Listing], accounts: [Account], diary: Diary) {
  require is_list_for(rows, accounts, diary) and accounts.all_distinct(it => it.customer)
  claim rows.all_distinct(it => it.customer)
  claim has_all_rows(rows, accounts, diary)
  claim every row in rows {
    any account in accounts { identical(outcome_in(diary, account).listing(), some(row)) }
  }

  nobody_is_listed_twice(accounts, diary)
}

proof fn nobody_is_listed_twice(accounts: [Account], diary: Diary) {
  spec rows = accounts.filter_map(it => outcome_in(diary, it).listing())

  require accounts.all_distinct(it => it.customer)
  require every account in accounts { outcome_in(diary, account) returns _ }

  claim every row in rows {
    any account in accounts { account.customer == row.customer }
  }

  claim rows.all_distinct(it => it.customer)

  if accounts.size > 0 { nobody_is_listed_twice(accounts[..accounts.size - 1], diary) }
}

proof fn is_listed_without_disputes(
  books: Books,
  plain: Books,
  plain_rows: [Listing],
  customer: Str,
  diary: Diary,
  at: Int,
) {
  require adds_disputes(books.entries, plain.entries, customer)
    and has_all_rows(plain_rows, plain.accounts, diary)
  require 0 <= at < books.accounts.size
  claim if outcome_in(diary, books.accounts[at]).listing() is some(row) {
    is_matched(row, plain_rows)
  }

  one = books.accounts[at]
  if plain.accounts.first_where(it => it.customer == one.customer) is some(other) {
    accounts_compare(books, plain, customer, one, other)
    a_dispute_never_raises(other, one, diary.day, diary.follow_up(one.customer))
  } else {
    // An account that has nothing but disputes owes nothing, so it isn't called.
    prove entries_of(plain.entries, one.customer).size == 0
    disputes_add_nothing(books.entries, plain.entries, customer, one.customer)
  }
}

proof fn disputes_add_nothing(ledger: [Entry], plain: [Entry], customer: Str, name: Str) {
  require adds_disputes(ledger, plain, customer)
  claim entries_of(ledger, name).sum(it => it.effect())
    == entries_of(plain, name).sum(it => it.effect())

  if ledger.size > 0 {
    disputes_add_nothing(
      ledger[..ledger.size - 1],
      plain_rest(ledger, plain, customer),
      customer,
      name,
    )
  }
}

proof fn others_are_still_listed(
  books: Books,
  plain: Books,
  rows: [Listing],
  customer: Str,
  diary: Diary,
  at: Int,
) {
  require adds_disputes(books.entries, plain.entries, customer)
    and has_all_rows(rows, books.accounts, diary)
  require 0 <= at < plain.accounts.size and plain.accounts[at].customer != customer
  claim if outcome_in(diary, plain.accounts[at]).listing() is some(row) { is_matched(row, rows) }

  other = plain.accounts[at]
  others_have_the_same_entries(books.entries, plain.entries, customer, other.customer)
  prove entries_of(books.entries, other.customer).size > 0
  if books.accounts.first_where(it => it.customer == other.customer) is some(one) {
    accounts_compare(books, plain, customer, one, other)
    a_dispute_never_raises(one, other, diary.day, diary.follow_up(one.customer))
  }
}

// Everyone who was ahead of the customer still is, so there are at least as many ahead of them.
proof fn the_place_is_no_higher(rows: [Listing], plain: [Listing], place: Int) {
  require 0 <= place < rows.size and differ_only_in(rows, plain, rows[place].customer)
  require is_ranked(rows) and is_ranked(plain)
  claim is_listed_as_high(rows[place], place, plain)

  if plain.find_where(it => is_no_worse(rows[place], it)) is some(was) {
    ahead = rows[..place].map(it => it.customer)

    pigeonhole(plain[..was], it => it.customer, ahead)
  }
}
