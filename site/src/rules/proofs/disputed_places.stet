// The steps from two books' accounts to a customer's place on their two call lists.
part of disputes

spec fn is_list_for(calls: [Call], accounts: [Account], diary: Diary) -> Bool {
  is_permutation(calls, accounts.filter_map(account => call_in(diary, account)))
    and every account in accounts { call_in(diary, account) returns _ }
}

spec fn is_ranked(calls: [Call]) -> Bool {
  every later in 0..calls.size {
    every earlier in 0..later { ranks_no_higher(calls[later], calls[earlier]) }
  }
}

spec fn is_matched(call: Call, calls: [Call]) -> Bool {
  any other in calls { is_no_worse(call, other) }
}

// Nobody is listed twice, nobody's figures are worse, and only the customer's can be better.
spec fn differ_only_in(calls: [Call], plain: [Call], customer: Str) -> Bool {
  calls.all_distinct(it => it.customer)
    and plain.all_distinct(it => it.customer)
    and (every call in calls { is_matched(call, plain) })
    and every call in plain { call.customer == customer or is_matched(call, calls) }
}

proof fn lists_compare(
  books: Books,
  plain: Books,
  calls: [Call],
  plain_calls: [Call],
  customer: Str,
  diary: Diary,
) {
  require adds_disputes(books.entries, plain.entries, customer)
  require is_list_for(calls, books.accounts, diary)
    and is_list_for(plain_calls, plain.accounts, diary)
  claim differ_only_in(calls, plain_calls, customer)

  who_is_listed(calls, books.accounts, diary)
  who_is_listed(plain_calls, plain.accounts, diary)
  prove every at, one in books.accounts {
    if call_in(diary, one) is some(call) { is_matched(call, plain_calls) }
  } by {
    is_called_without_disputes(books, plain, plain_calls, customer, diary, at)
  }

  prove every at, other in plain.accounts {
    if other.customer != customer and call_in(diary, other) is some(call) {
      is_matched(call, calls)
    }
  } by {
    others_are_still_called(books, plain, calls, customer, diary, at)
  }
}

spec fn has_all_calls(calls: [Call], accounts: [Account], diary: Diary) -> Bool {
  every account in accounts {
    call_in(diary, account) returns _
      and if call_in(diary, account) is some(call) {
        any it in calls { identical(it, call) }
      }
  }
}

proof fn who_is_listed(calls: [Call], accounts: [Account], diary: Diary) {
  require is_list_for(calls, accounts, diary) and accounts.all_distinct(it => it.customer)
  claim calls.all_distinct(it => it.customer)
  claim has_all_calls(calls, accounts, diary)
  claim every call in calls {
    any account in accounts { identical(call_in(diary, account), some(call)) }
  }

  nobody_is_called_twice(accounts, diary)
}

proof fn nobody_is_called_twice(accounts: [Account], diary: Diary) {
  spec calls = accounts.filter_map(it => call_in(diary, it))

  require accounts.all_distinct(it => it.customer)
  require every account in accounts { call_in(diary, account) returns _ }

  claim every call in calls {
    any account in accounts { account.customer == call.customer }
  }

  claim calls.all_distinct(it => it.customer)

  if accounts.size > 0 { nobody_is_called_twice(accounts[..accounts.size - 1], diary) }
}

proof fn is_called_without_disputes(
  books: Books,
  plain: Books,
  plain_calls: [Call],
  customer: Str,
  diary: Diary,
  at: Int,
) {
  require adds_disputes(books.entries, plain.entries, customer)
    and has_all_calls(plain_calls, plain.accounts, diary)
  require 0 <= at < books.accounts.size
  claim if call_in(diary, books.accounts[at]) is some(call) { is_matched(call, plain_calls) }

  one = books.accounts[at]
  if plain.accounts.first_where(it => it.customer == one.customer) is some(other) {
    accounts_compare(books, plain, customer, one, other)
    a_dispute_never_raises(other, one, diary.day, diary.follow_up(one.customer))
  } else {
    // An account that has nothing but disputes owes nothing, so it isn't called.
    prove entries_of(plain.entries, one.customer).size == 0
    disputes_add_nothing(books.entries, plain.entries, customer, one.customer)
  }
}

proof fn disputes_add_nothing(ledger: [Entry], plain: [Entry], customer: Str, name: Str) {
  require adds_disputes(ledger, plain, customer)
  claim entries_of(ledger, name).sum(it => it.effect())
    == entries_of(plain, name).sum(it => it.effect())

  if ledger.size > 0 {
    disputes_add_nothing(
      ledger[..ledger.size - 1],
      plain_rest(ledger, plain, customer),
      customer,
      name,
    )
  }
}

proof fn others_are_still_called(
  books: Books,
  plain: Books,
  calls: [Call],
  customer: Str,
  diary: Diary,
  at: Int,
) {
  require adds_disputes(books.entries, plain.entries, customer)
    and has_all_calls(calls, books.accounts, diary)
  require 0 <= at < plain.accounts.size and plain.accounts[at].customer != customer
  claim if call_in(diary, plain.accounts[at]) is some(call) { is_matched(call, calls) }

  other = plain.accounts[at]
  others_have_the_same_entries(books.entries, plain.entries, customer, other.customer)
  prove entries_of(books.entries, other.customer).size > 0
  if books.accounts.first_where(it => it.customer == other.customer) is some(one) {
    accounts_compare(books, plain, customer, one, other)
    a_dispute_never_raises(one, other, diary.day, diary.follow_up(one.customer))
  }
}

// Everyone who was ahead of the customer still is, so there are at least as many ahead of them.
proof fn the_place_is_no_higher(calls: [Call], plain: [Call], place: Int) {
  require 0 <= place < calls.size and differ_only_in(calls, plain, calls[place].customer)
  require is_ranked(calls) and is_ranked(plain)
  claim is_listed_as_high(calls[place], place, plain)

  if plain.find_where(it => is_no_worse(calls[place], it)) is some(was) {
    ahead = calls[..place].map(it => it.customer)

    pigeonhole(plain[..was], it => it.customer, ahead)
  }
}
