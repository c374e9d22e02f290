// Whom to call, and in what order.
import ./account { Account }
import ./bands { band_on, open_in }
import ./books { Books }
import ./diary { Diary }
import ./habit { Habit, habit_of, slip_without_disputes }
import ./ledger { Cents, Day }
import ./promises { FollowUp, state_of }

// A slip of under a week is no more than one missed payment run.
pub const least_slip = 7

// This much old debt is worth a call, whatever the slip.
pub const least_old_debt = 100_00

// The parts of the call list, from the top.
pub type Section = broken_promises | old_debts | by_slip

// A call to make. Only a broken promise or an old debt gets someone who has no habit on the list.
pub data Call {
  key customer: Text,
  region: Text,
  section: Section,
  habit: Habit?,
  to_chase: Int,
  old_debt: Int,
}

pub fn Call.slip(self) -> Int { @habit?.slip else 0 }

pub fn Call.is_broken(self) -> Bool { @section is :broken_promises }

pub fn Call.is_for_old_debt(self) -> Bool { not @is_broken() and @slip() < least_slip }

// What a promise covers: all that's overdue, or so much old debt that what's `left` is too little.
pub type Promised = all_overdue | old_debt(left: Int)

// Why someone isn't called: the money is promised, or it isn't time yet, or both.
pub data Hold { key customer: Text, region: Text, promised: Promised?, until: Day? }

// What's overdue and undisputed, less the customer's money that we hold and haven't applied.
pub fn to_chase(account: Account, day: Day) -> Int {
  // What's still disputed is never chased.
  claim result <= max(account.owed - account.in_dispute(), 0)

  overdue =
    account.invoices.sum(invoice => if invoice.due < day { invoice.open.undisputed() } else { 0 })
  max(overdue - account.unapplied, 0)
}

// The part of what's left to chase that's over 90 days overdue. Unapplied credits, and the unpaid
// part of a waiting promise, come off this part first.
pub fn old_debt(account: Account, day: Day, promised: Cents) -> Int {
  spec undisputed =
    account.invoices.sum(it => if day - it.due > 90 { it.open.total - it.open.disputed } else { 0 })
  claim result == max(undisputed - account.unapplied - promised, 0)

  // It's never more than they're chased for, or than the oldest band has.
  claim result <= max(to_chase(account, day) - promised, 0)
  claim result <= open_in(account.invoices, day, :over_90)

  oldest = account.invoices.sum(invoice => {
    if band_on(day, invoice.due) is :over_90 { invoice.open.undisputed() } else { 0 }
  })

  max(oldest - account.unapplied - promised, 0)
}

pub fn call_for(account: Account, day: Day, follow_up: FollowUp) -> Call? {
  spec left = to_chase(account, day) - follow_up.promised
  spec has_slipped = habit_of(account, day) is some(it) and it.slip >= least_slip
  spec would_have_slipped = habit_of(account, day) is some(it)
    and slip_without_disputes(account, day, it.usual) >= least_slip
  spec has_old_debt = old_debt(account, day, follow_up.promised) >= 100_00

  claim (result is not none)
    == (left > 0
      and (follow_up.is_broken or has_slipped or has_old_debt)
      and follow_up.until is none)
  claim if result is some(call) {
    call.customer == account.customer and call.region == account.region
  }

  claim if result is some(call) {
    habit_of(account, day) == call.habit
      and call.to_chase == left
      and call.old_debt == old_debt(account, day, follow_up.promised)
      and call.is_broken() == follow_up.is_broken
      and call.is_for_old_debt() == (not follow_up.is_broken and not has_slipped)
  }

  // An old debt goes ahead of the ranking, unless they'd have been in it but for their disputes.
  claim if result is some(call) {
    (call.section is :old_debts) == (call.is_for_old_debt() and not would_have_slipped)
  }

  // Nobody is called unless something is overdue that they don't dispute.
  claim if result is not none {
    any invoice in account.invoices {
      invoice.due < day and invoice.open.disputed < invoice.open.total
    }
  }

  // Nobody is called who owes nothing.
  claim if result is not none { account.owed > 0 }

  habit = habit_of(account, day)
  amount = to_chase(account, day) - follow_up.promised
  oldest = old_debt(account, day, follow_up.promised)
  has_reason = follow_up.is_broken or is_slipping(habit) or oldest >= least_old_debt
  if amount <= 0 or not has_reason or follow_up.until is not none { return none }
  Call {
    customer: account.customer,
    region: account.region,
    section: if follow_up.is_broken { :broken_promises } else { section_for(account, day, habit) },
    habit,
    to_chase: amount,
    old_debt: oldest,
  }
}

fn is_slipping(habit: Habit?) -> Bool { habit is some(found) and found.slip >= least_slip }

// Someone whose slip is small only because of disputes stays in the ranking by slip. Among the old
// debts they'd be ahead of it, so disputing enough would raise them.
fn section_for(account: Account, day: Day, habit: Habit?) -> Section {
  found = habit else return :old_debts
  if found.slip >= least_slip { return :by_slip }
  if slip_without_disputes(account, day, found.usual) >= least_slip { :by_slip } else { :old_debts }
}

// Broken promises come first, by amount, then old debts, by how much is old, and then the furthest
// slip, where a tie goes to the larger amount. Any other tie goes by name.
pub fn call_list(accounts: [Account], diary: Diary) -> List<Call> {
  claim is_permutation(result, accounts.filter_map(account => call_in(diary, account)))
  claim every later in 0..result.size {
    every earlier in 0..later { ranks_no_higher(result[later], result[earlier]) }
  }

  // Nobody is left off because their figures overflowed.
  claim every account in accounts { call_in(diary, account) returns _ }

  var calls = accounts.filter_map(account => call_in(diary, account))
  calls.sort_by(call => {
    (first, second) = match call.section {
      :broken_promises => (call.to_chase, 0)
      :old_debts => (call.old_debt, 0)
      :by_slip => (call.slip(), call.to_chase)
    }

    (Int(call.section), -first, -second, call.customer[..])
  })

  calls
}

pub fn call_in(diary: Diary, account: Account) -> Call? {
  call_for(account, diary.day, diary.follow_up(account.customer))
}

pub spec fn ranks_no_higher(call: Call, other: Call) -> Bool {
  if call.section != other.section {
    return other.section is :broken_promises or call.section is :by_slip
  }

  if call.section is :old_debts {
    if call.old_debt != other.old_debt { return call.old_debt < other.old_debt }
    return call.customer >= other.customer
  }

  if call.section is :by_slip and call.slip() != other.slip() { return call.slip() < other.slip() }
  if call.to_chase != other.to_chase { return call.to_chase < other.to_chase }
  call.customer >= other.customer
}

pub fn hold_for(account: Account, day: Day, follow_up: FollowUp) -> Hold? {
  spec with_no_calls = call_for(account, day, FollowUp {})
  spec would_be_named = with_no_calls is not none
    or (to_chase(account, day) > 0 and (follow_up.is_broken or habit_of(account, day) is none))
  spec is_all_promised = to_chase(account, day) - follow_up.promised <= 0
  spec old_left = old_debt(account, day, follow_up.promised)
  spec is_old_debt_promised =
    with_no_calls is some(call) and call.is_for_old_debt() and old_left < 100_00

  claim (result is not none)
    == (would_be_named and (is_all_promised or is_old_debt_promised or follow_up.until is not none))
  claim if result is some(hold) {
    (hold.customer, hold.region, hold.until) == (account.customer, account.region, follow_up.until)
      and match hold.promised {
        some(:all_overdue) => is_all_promised
        some(:old_debt(left)) => is_old_debt_promised and not is_all_promised and left == old_left
        none => not is_all_promised and not is_old_debt_promised
      }
  }

  if follow_up.promised == 0 and follow_up.until is none { return none }
  (amount, habit) = (to_chase(account, day), habit_of(account, day))
  is_for_old_debt = not is_slipping(habit) and old_debt(account, day, 0) >= least_old_debt
  has_reason = follow_up.is_broken or is_slipping(habit) or is_for_old_debt or habit is none
  if amount == 0 or not has_reason { return none }

  oldest = old_debt(account, day, follow_up.promised)
  promised: Promised? = if amount <= follow_up.promised {
    some(:all_overdue)
  } else if is_for_old_debt and oldest < least_old_debt {
    some(:old_debt(oldest))
  } else {
    none
  }

  if promised is none and follow_up.until is none { return none }
  Hold { customer: account.customer, region: account.region, promised, until: follow_up.until }
}

pub fn on_hold(accounts: [Account], diary: Diary) -> List<Hold> {
  claim is_permutation(result, accounts.filter_map(account => hold_in(diary, account)))
  claim every account in accounts { hold_in(diary, account) returns _ }

  accounts.filter_map(account => hold_in(diary, account)).sorted_by(hold => hold.customer[..])
}

fn hold_in(diary: Diary, account: Account) -> Hold? {
  hold_for(account, diary.day, diary.follow_up(account.customer))
}

// Such a customer can't be ranked, but shouldn't go unnoticed for never having paid.
pub fn is_named_as_too_new(account: Account, day: Day, follow_up: FollowUp) -> Bool {
  to_chase(account, day) > follow_up.promised
    and not follow_up.is_broken
    and follow_up.until is none
    and habit_of(account, day) is none
    and old_debt(account, day, 0) < least_old_debt
}

// Whoever would be listed with no calls logged is listed or on hold, and nobody is both.
pub proof fn nobody_gets_lost(books: Books, diary: Diary, name: Str) {
  spec would_be_listed =
    call_list(books.accounts, Diary.blank(diary.day)).any(it => it.customer == name)
  spec is_listed = call_list(books.accounts, diary).any(it => it.customer == name)
  spec is_held = on_hold(books.accounts, diary).any(it => it.customer == name)

  claim if would_be_listed { is_listed or is_held }
  claim not (is_listed and is_held)
}

// Whoever has $100 or more of old debt, before any promise comes off it, is listed or on hold.
pub proof fn no_old_debt_gets_lost(books: Books, diary: Diary) {
  claim every account in books.accounts {
    if old_debt(account, diary.day, 0) >= 100_00 {
      call_list(books.accounts, diary).any(it => it.customer == account.customer)
        or on_hold(books.accounts, diary).any(it => it.customer == account.customer)
    }
  }
}

// Whoever's latest promise is broken, and has anything to chase, is listed or on hold.
pub proof fn no_broken_promise_gets_lost(books: Books, diary: Diary) {
  claim every account in books.accounts {
    made = diary.tallies_for(account.customer)
    if made.size > 0
        and state_of(made, made.size - 1, diary.day) == :broken
        and to_chase(account, diary.day) > 0 {
      call_list(books.accounts, diary).any(it => it.customer == account.customer and it.is_broken())
        or on_hold(books.accounts, diary).any(it => it.customer == account.customer)
    }
  }
}

// Whoever has money to chase and is too new to rank is named in just one place.
pub proof fn nobody_new_gets_lost(account: Account, day: Day, follow_up: FollowUp) {
  require to_chase(account, day) > 0 and habit_of(account, day) is none
  claim [
    call_for(account, day, follow_up) is not none,
    hold_for(account, day, follow_up) is not none,
    is_named_as_too_new(account, day, follow_up),
  ].count_of(true) == 1
}
