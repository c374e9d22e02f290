// Where one customer ends up: on the call list, on hold, named as too new, or left alone.
import ./account { Account }
import ./bands { band_on, open_in }
import ./habit { Habit, habit_of, slip_without_disputes }
import ./ledger { Cents, Day }
import ./promises { FollowUp }

// A slip of under a week is no more than one missed payment run.
pub const least_slip = 7

// This much old debt is worth a call, whatever the slip.
pub const least_old_debt = 100_00

pub type Outcome = listed(Listing) | held(Hold) | too_new(Newcomer) | no_call

// Why someone is worth a call, which decides how their row is marked.
pub type Reason = broken_promise | slip | old_debt

// Where their row goes, from the top of the list.
pub type Section = top | ahead_of_ranking | ranking

// A row of the call list. `habit` is none for someone who's too new to rank.
pub data Listing {
  key customer: Text,
  region: Text,
  reason: Reason,
  section: Section,
  habit: Habit?,
  to_chase: Int,
  old_debt: Int,
}

pub fn Listing.slip(self) -> Int { @habit?.slip else 0 }

// What a promise covers: all that's overdue, or so much old debt that what's `left` is too little.
pub type Promised = all_overdue | old_debt(left: Int)

// Why someone isn't called: the money is promised, or it isn't time yet, or both.
pub data Hold { key customer: Text, region: Text, promised: Promised?, until: Day? }

// Someone who can't be ranked, but shouldn't go unnoticed for never having paid.
pub data Newcomer { key customer: Text, region: Text }

pub fn outcome_for(account: Account, day: Day, follow_up: FollowUp) -> Outcome {
  overdue = to_chase(account, day)
  if overdue == 0 { return :no_call }

  // A waiting promise doesn't take away the reason, or it could hide someone without a hold.
  habit = habit_of(account, day)
  reason = reason_to_call(follow_up.is_broken, habit, old_debt(account, day, 0))
  if reason is none and habit is not none { return :no_call }

  (customer, region) = (account.customer, account.region)
  (left, old_left) = (overdue - follow_up.promised, old_debt(account, day, follow_up.promised))
  promised = covered_by_promise(reason, left, old_left)
  if promised is not none or follow_up.until is not none {
    return :held(Hold { customer, region, promised, until: follow_up.until })
  }

  why = reason else return :too_new(Newcomer { customer, region })
  :listed(Listing {
    customer,
    region,
    reason: why,
    section: section_for(why, account, day, habit),
    habit,
    to_chase: left,
    old_debt: old_left,
  })
}

fn reason_to_call(is_broken: Bool, habit: Habit?, old_cents: Int) -> Reason? {
  if is_broken { return some(:broken_promise) }
  if habit is some(found) and found.slip >= least_slip { return some(:slip) }
  if old_cents >= least_old_debt { some(:old_debt) } else { none }
}

// It's none while a waiting promise leaves enough to call about.
fn covered_by_promise(reason: Reason?, left: Int, old_left: Int) -> Promised? {
  if left <= 0 { return some(:all_overdue) }
  if reason is some(:old_debt) and old_left < least_old_debt { return some(:old_debt(old_left)) }
  none
}

fn section_for(reason: Reason, account: Account, day: Day, habit: Habit?) -> Section {
  match reason {
    :broken_promise => :top
    :slip => :ranking

    // Someone whose slip is small only because of disputes stays in the ranking. Otherwise
    // disputing enough would move them ahead of it.
    :old_debt => {
      usual = habit?.usual else return :ahead_of_ranking
      if slip_without_disputes(account, day, usual) >= least_slip { return :ranking }
      :ahead_of_ranking
    }
  }
}

// What's overdue and undisputed, less the customer's money that we hold and haven't applied.
pub fn to_chase(account: Account, day: Day) -> Int {
  // What's still disputed is never chased.
  claim result <= max(account.owed - account.in_dispute(), 0)

  overdue =
    account.invoices.sum(invoice => if invoice.due < day { invoice.open.undisputed() } else { 0 })
  max(overdue - account.unapplied, 0)
}

// The part of what's left to chase that's over 90 days overdue. Unapplied credits, and the unpaid
// part of a waiting promise, come off this part first.
pub fn old_debt(account: Account, day: Day, promised: Cents) -> Int {
  spec undisputed =
    account.invoices.sum(it => if day - it.due > 90 { it.open.total - it.open.disputed } else { 0 })
  claim result == max(undisputed - account.unapplied - promised, 0)

  // It's never more than they're chased for, or than the oldest band has.
  claim result <= max(to_chase(account, day) - promised, 0)
  claim result <= open_in(account.invoices, day, :over_90)

  oldest = account.invoices.sum(invoice => {
    if band_on(day, invoice.due) is :over_90 { invoice.open.undisputed() } else { 0 }
  })

  max(oldest - account.unapplied - promised, 0)
}

pub fn Outcome.listing(self) -> Listing? {
  if self is :listed(listing) { listing } else { none }
}

pub fn Outcome.hold(self) -> Hold? {
  if self is :held(hold) { hold } else { none }
}

pub fn Outcome.newcomer(self) -> Newcomer? {
  if self is :too_new(newcomer) { newcomer } else { none }
}

pub proof fn who_is_listed(account: Account, day: Day, follow_up: FollowUp) {
  spec listing = outcome_for(account, day, follow_up).listing()
  spec left = to_chase(account, day) - follow_up.promised
  spec has_slipped = habit_of(account, day) is some(it) and it.slip >= least_slip
  spec would_have_slipped = habit_of(account, day) is some(it)
    and slip_without_disputes(account, day, it.usual) >= least_slip
  spec has_old_debt = old_debt(account, day, follow_up.promised) >= 100_00

  claim (listing is not none)
    == (left > 0
      and (follow_up.is_broken or has_slipped or has_old_debt)
      and follow_up.until is none)
  claim if listing is some(row) {
    row.customer == account.customer and row.region == account.region
  }

  claim if listing is some(row) {
    habit_of(account, day) == row.habit
      and row.to_chase == left
      and row.old_debt == old_debt(account, day, follow_up.promised)
      and (row.reason is :broken_promise) == follow_up.is_broken
      and (row.reason is :old_debt) == (not follow_up.is_broken and not has_slipped)
  }

  // A broken promise goes at the top. An old debt goes ahead of the ranking, unless they'd have
  // been in it but for their disputes.
  claim if listing is some(row) {
    (row.section is :top) == follow_up.is_broken
      and (row.section is :ahead_of_ranking) == (row.reason is :old_debt and not would_have_slipped)
  }

  // Nobody is called unless something is overdue that they don't dispute.
  claim if listing is not none {
    any invoice in account.invoices {
      invoice.due < day and invoice.open.disputed < invoice.open.total
    }
  }

  // Nobody is called who owes nothing.
  claim if listing is not none { account.owed > 0 }
}

pub proof fn who_is_on_hold(account: Account, day: Day, follow_up: FollowUp) {
  spec hold = outcome_for(account, day, follow_up).hold()
  spec with_no_calls = outcome_for(account, day, FollowUp {}).listing()
  spec would_be_named = with_no_calls is not none
    or (to_chase(account, day) > 0 and (follow_up.is_broken or habit_of(account, day) is none))
  spec is_all_promised = to_chase(account, day) - follow_up.promised <= 0
  spec old_left = old_debt(account, day, follow_up.promised)
  spec is_old_debt_promised =
    with_no_calls is some(row) and row.reason is :old_debt and old_left < 100_00

  claim (hold is not none)
    == (would_be_named and (is_all_promised or is_old_debt_promised or follow_up.until is not none))
  claim if hold is some(it) {
    (it.customer, it.region, it.until) == (account.customer, account.region, follow_up.until)
      and match it.promised {
        some(:all_overdue) => is_all_promised
        some(:old_debt(left)) => is_old_debt_promised and not is_all_promised and left == old_left
        none => not is_all_promised and not is_old_debt_promised
      }
  }
}

// Whoever has money to chase and is too new to rank is named in just one place.
pub proof fn nobody_new_gets_lost(account: Account, day: Day, follow_up: FollowUp) {
  spec outcome = outcome_for(account, day, follow_up)

  require to_chase(account, day) > 0 and habit_of(account, day) is none

  claim [
    outcome.listing()?.customer,
    outcome.hold()?.customer,
    outcome.newcomer()?.customer,
  ].count_of(some(account.customer)) == 1
}
