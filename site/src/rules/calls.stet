// Whom to call, and in what order.
import ./account { Account }
import ./habit { Habit, habit_of }
import ./ledger { Day }

// A slip of under a week is no more than one missed payment run.
pub const least_slip = 7

pub data Call { key customer: Text, region: Text, habit: Habit, to_chase: Int }

// What's overdue and undisputed, less the customer's money that we hold and haven't applied.
pub fn to_chase(account: Account, day: Day) -> Int {
  // What's still disputed is never chased.
  claim result <= max(account.owed - account.in_dispute(), 0)

  overdue =
    account.invoices.sum(invoice => if invoice.due < day { invoice.open.undisputed() } else { 0 })
  max(overdue - account.unapplied, 0)
}

pub fn call_for(account: Account, day: Day) -> Call? {
  claim (result is not none)
    == (habit_of(account, day) is some(it) and it.slip >= least_slip and to_chase(account, day) > 0)
  claim if result is some(call) {
    call.customer == account.customer and call.region == account.region
  }

  claim if result is some(call) {
    habit_of(account, day) == call.habit and call.to_chase == to_chase(account, day)
  }

  // Nobody is called unless something is overdue that they don't dispute.
  claim if result is not none {
    any invoice in account.invoices {
      invoice.due < day and invoice.open.disputed < invoice.open.total
    }
  }

  // Nobody is called who owes nothing.
  claim if result is not none { account.owed > 0 }

  found = try habit_of(account, day)
  amount = to_chase(account, day)
  if found.slip < least_slip or amount == 0 { return none }
  Call { customer: account.customer, region: account.region, habit: found, to_chase: amount }
}

// The furthest slip comes first. Ties go to the larger amount, and then by name.
pub fn call_list(accounts: [Account], day: Day) -> List<Call> {
  claim is_permutation(result, accounts.filter_map(account => call_for(account, day)))
  claim every later in 0..result.size {
    every earlier in 0..later { ranks_no_higher(result[later], result[earlier]) }
  }

  // Nobody is left off because their figures overflowed.
  claim every account in accounts { call_for(account, day) returns _ }

  var calls = accounts.filter_map(account => call_for(account, day))
  calls.sort_by(call => (-call.habit.slip, -call.to_chase, call.customer[..]))
  calls
}

pub spec fn ranks_no_higher(call: Call, other: Call) -> Bool {
  if call.habit.slip != other.habit.slip { return call.habit.slip < other.habit.slip }
  if call.to_chase != other.to_chase { return call.to_chase < other.to_chase }
  call.customer >= other.customer
}

// Such a customer can't be ranked, but shouldn't go unnoticed for never having paid.
pub fn is_overdue_with_no_habit(account: Account, day: Day) -> Bool {
  to_chase(account, day) > 0 and habit_of(account, day) is none
}
