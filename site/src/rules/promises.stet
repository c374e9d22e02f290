// What became of one customer's promises, and what their calls mean for the call list.
import ./ledger { Cents, Day, Entry }
import ./logged_call { LoggedCall, Promise }

// A payment takes a while to reach the books, so a promise waits this long after its date.
pub const days_of_grace = 3

pub table State | label: Str {
  waiting       | "Waiting"
  kept          | "Kept"
  kept_late     | "Kept late"
  broken        | "Broken"
  replaced      | "Replaced"
}

// `made` is the day of the call. `in_time` is the part of `paid` that's dated by "Pay by".
pub data Tally { made: Day, promise: Promise, paid: Cents = 0, in_time: Cents = 0 }

// There's a tally for each of the calls that has a promise.
pub fn tally(calls: [LoggedCall], payments: [Entry]) -> List<Tally> {
  var tallies = calls.filter_map(call => unpaid(call))
  for payment in payments {
    made_by_then = tallies.partition_point(it => it.made <= payment.recorded)
    if made_by_then == 0 { continue }
    edit latest = tallies[made_by_then - 1]
    latest.paid += payment.amount
    if payment.dated <= latest.promise.by { latest.in_time += payment.amount }
  }

  tallies
}

fn unpaid(call: LoggedCall) -> Tally? { Tally { made: call.recorded, promise: try call.promise } }

// A promise's clock stops on the day of the next one.
pub fn state_of(tallies: [Tally], at: Size, day: Day) -> State {
  require at < tallies.size

  (it, next) = (tallies[at], tallies.get(at + 1))
  if it.in_time >= it.promise.amount { return :kept }
  if it.paid >= it.promise.amount { return :kept_late }
  if (next?.made else day) > it.promise.by + days_of_grace { return :broken }
  if next is none { :waiting } else { :replaced }
}

// `is_broken` is for a latest promise that broke after the latest call. `promised` is the unpaid
// part of a waiting one, and `until` is a "Call again" date that hasn't come.
pub data FollowUp { is_broken: Bool = false, promised: Cents = 0, until: Day? = none }
  where not is_broken or promised == 0

pub fn follow_up(calls: [LoggedCall], payments: [Entry], day: Day) -> FollowUp {
  last_call = calls.last() else return FollowUp {}
  until = if last_call.again > day { some(last_call.again) } else { none }
  tallies = tally(calls, payments)
  latest = tallies.last() else return FollowUp { until }
  state = state_of(tallies, tallies.size - 1, day)
  FollowUp {
    is_broken: state == :broken and last_call.recorded <= latest.promise.by + days_of_grace,
    promised: if state == :waiting { latest.promise.amount - latest.paid } else { 0 },
    until,
  }
}
