// Everyone's outcomes on one day, in the order that the page shows them.
import ./account { Account }
import ./books { Books, rebuild }
import ./diary { Diary }
import ./outcome { Hold, Listing, Newcomer, Outcome, old_debt, outcome_for, to_chase }
import ./promises { state_of }

pub data CallList { listed: List<Listing>, held: List<Hold>, too_new: List<Newcomer> }

pub fn CallList.new(accounts: [Account], diary: Diary) -> CallList {
  claim is_permutation(result.listed, accounts.filter_map(it => outcome_in(diary, it).listing()))
  claim is_ranked(result.listed)
  claim is_permutation(result.held, accounts.filter_map(it => outcome_in(diary, it).hold()))
  claim result.too_new == accounts.filter_map(it => outcome_in(diary, it).newcomer())

  // Nobody is left off because their figures overflowed.
  claim every account in accounts { outcome_in(diary, account) returns _ }

  outcomes = accounts.map(it => outcome_in(diary, it))
  rows = outcomes.filter_map(it => it.listing())
  prove identical(rows, accounts.filter_map(it => outcome_in(diary, it).listing()))
  CallList {
    listed: ranked(rows),
    held: outcomes.filter_map(it => it.hold()).sorted_by(hold => hold.customer[..]),
    too_new: outcomes.filter_map(it => it.newcomer()),
  }
}

pub fn outcome_in(diary: Diary, account: Account) -> Outcome {
  outcome_for(account, diary.day, diary.follow_up(account.customer))
}

// Anyone else who's listed for their slip is “New this week”. This ignores logged calls, so that
// coming off hold doesn't make anyone new.
pub fn listed_a_week_before(books: Books) -> Set<Text> {
  earlier = rebuild(books.entries, books.day - 7)
  Set.of(CallList(earlier.accounts, Diary.blank(earlier.day)).listed.map(row => row.customer))
}

// The top goes by amount, the next section by old debt, and the ranking by slip and then amount.
// Any other tie goes by name.
fn ranked(take rows: List<Listing>) -> List<Listing> {
  claim is_permutation(result, rows) and is_ranked(result)

  rows.sort_by(row => {
    (first, second) = match row.section {
      :top => (row.to_chase, 0)
      :ahead_of_ranking => (row.old_debt, 0)
      :ranking => (row.slip(), row.to_chase)
    }

    (Int(row.section), -first, -second, row.customer[..])
  })

  rows
}

pub spec fn is_ranked(rows: [Listing]) -> Bool {
  every later in 0..rows.size {
    every earlier in 0..later { ranks_no_higher(rows[later], rows[earlier]) }
  }
}

spec fn ranks_no_higher(row: Listing, other: Listing) -> Bool {
  if row.section != other.section { return other.section is :top or row.section is :ranking }

  if row.section is :ahead_of_ranking {
    if row.old_debt != other.old_debt { return row.old_debt < other.old_debt }
    return row.customer >= other.customer
  }

  if row.section is :ranking and row.slip() != other.slip() { return row.slip() < other.slip() }
  if row.to_chase != other.to_chase { return row.to_chase < other.to_chase }
  row.customer >= other.customer
}

spec fn CallList.lists(self, name: Str) -> Bool { @listed.any(it => it.customer == name) }

spec fn CallList.holds(self, name: Str) -> Bool { @held.any(it => it.customer == name) }

// Whoever would be listed with no calls logged is listed or on hold, and nobody is both.
pub proof fn nobody_gets_lost(books: Books, diary: Diary, name: Str) {
  spec list = CallList(books.accounts, diary)
  spec with_no_calls = CallList(books.accounts, Diary.blank(diary.day))

  claim if with_no_calls.lists(name) { list.lists(name) or list.holds(name) }
  claim not (list.lists(name) and list.holds(name))
}

// Whoever has $100 or more of old debt, before any promise comes off it, is listed or on hold.
pub proof fn no_old_debt_gets_lost(books: Books, diary: Diary) {
  spec list = CallList(books.accounts, diary)

  claim every account in books.accounts {
    if old_debt(account, diary.day, 0) >= 100_00 {
      list.lists(account.customer) or list.holds(account.customer)
    }
  }
}

// Whoever's latest promise is broken, and has anything to chase, is listed or on hold.
pub proof fn no_broken_promise_gets_lost(books: Books, diary: Diary) {
  spec list = CallList(books.accounts, diary)

  claim every account in books.accounts {
    made = diary.tallies_for(account.customer)
    if made.size > 0
        and state_of(made, made.size - 1, diary.day) == :broken
        and to_chase(account, diary.day) > 0 {
      list.listed.any(it => it.customer == account.customer and it.reason is :broken_promise)
        or list.holds(account.customer)
    }
  }
}
