// What became of one customer's promises, and what their calls mean for the call list.
import ./ledger { Cents, Day, Entry }
import ./logged_call { LoggedCall, Promise }

// A payment takes a while to reach the books, so a promise waits this long after its date.
pub const days_of_grace = 3

pub table State | label: Str {
  waiting       | "Waiting"
  kept          | "Kept"
  kept_late     | "Kept late"
  broken        | "Broken"
  replaced      | "Replaced"
}

// `made` is the day of the call. `in_time` is the part of `paid` that's dated by "Pay by".
pub data Tally { made: Day, promise: Promise, paid: Cents = 0, in_time: Cents = 0 }

// There's a tally for each of the calls that has a promise.
pub fn tally(calls: [LoggedCall], payments: [Entry]) -> List<Tally> {
  spec made = promises_in(calls)

  proved require is_oldest_first(calls)

  claim result.size == made.size
  claim every at in 0..made.size { is_tally_of(result[at], made, at, payments) }

  // No money is counted twice.
  claim result.sum(it => it.paid) <= payments.sum(it => it.amount)

  var tallies = calls.filter_map(call => unpaid(call))
  for done, payment in payments {
    invariant tallies.size == made.size
    invariant every at in 0..made.size { is_tally_of(tallies[at], made, at, payments[..done]) }
    invariant tallies.sum(it => it.paid) <= payments[..done].sum(it => it.amount)

    made_by_then = tallies.partition_point(it => it.made <= payment.recorded)
    if made_by_then == 0 { continue }
    edit latest = tallies[made_by_then - 1]
    latest.paid += payment.amount
    if payment.dated <= latest.promise.by { latest.in_time += payment.amount }
  }

  tallies
}

fn unpaid(call: LoggedCall) -> Tally? {
  claim result?.promise == call.promise
  claim if result is some(it) { it.made == call.recorded }

  Tally { made: call.recorded, promise: try call.promise }
}

pub spec fn is_oldest_first(calls: [LoggedCall]) -> Bool {
  every later in 0..calls.size {
    every earlier in 0..later { calls[earlier].recorded <= calls[later].recorded }
  }
}

spec fn promises_in(calls: [LoggedCall]) -> [Tally] { calls.filter_map(call => unpaid(call)) }

spec fn is_tally_of(found: Tally, made: [Tally], at: Int, payments: [Entry]) -> Bool {
  (found.made, found.promise) == (made[at].made, made[at].promise)
    and found.paid == payments.sum(it => if counts_toward(made, at, it) { it.amount } else { 0 })
    and found.in_time == payments.sum(it => {
      if counts_toward(made, at, it) and it.dated <= made[at].promise.by { it.amount } else { 0 }
    })
}

// Whether this was the latest promise at the end of the day that the payment was recorded.
spec fn counts_toward(made: [Tally], at: Int, payment: Entry) -> Bool {
  made[at].made <= payment.recorded
    and every later in at + 1..made.size { made[later].made > payment.recorded }
}

pub proof fn a_payment_counts_toward_one_promise_at_most(
  made: [Tally],
  one: Int,
  other: Int,
  payment: Entry,
) {
  require 0 <= one < other < made.size
  claim not (counts_toward(made, one, payment) and counts_toward(made, other, payment))
}

// A promise's clock stops on the day of the next one.
pub fn state_of(tallies: [Tally], at: Size, day: Day) -> State {
  spec own = tallies[at]
  spec is_latest = at == tallies.size - 1
  spec is_short = own.in_time < own.promise.amount and own.paid < own.promise.amount
  spec has_run_out = (if is_latest { day } else { tallies[at + 1].made }) >= own.promise.by + 4

  require at < tallies.size

  claim match result {
    :kept => own.in_time >= own.promise.amount
    :kept_late => own.in_time < own.promise.amount <= own.paid
    :waiting => is_short and not has_run_out and is_latest
    :replaced => is_short and not has_run_out and not is_latest
    :broken => is_short and has_run_out
  }

  (it, next) = (tallies[at], tallies.get(at + 1))
  if it.in_time >= it.promise.amount { return :kept }
  if it.paid >= it.promise.amount { return :kept_late }
  if (next?.made else day) > it.promise.by + days_of_grace { return :broken }
  if next is none { :waiting } else { :replaced }
}

// `is_broken` is for a latest promise that's broken, and `promised` is the unpaid part of a waiting
// one. `until` is a "Call again" date that hasn't come, unless that promise has broken since.
pub data FollowUp { is_broken: Bool = false, promised: Cents = 0, until: Day? = none }
  where not is_broken or promised == 0

pub fn follow_up(calls: [LoggedCall], payments: [Entry], day: Day) -> FollowUp {
  spec all = tally(calls, payments)
  spec is_broken = all.size > 0 and state_of(all, all.size - 1, day) == :broken
  spec is_newly_broken =
    is_broken and calls.all(it => it.recorded < all[all.size - 1].promise.by + 4)

  proved require is_oldest_first(calls)

  claim result.is_broken == is_broken
  claim result.promised
    == if all.last() is some(it) and state_of(all, all.size - 1, day) == :waiting {
      it.promise.amount - it.paid
    } else {
      0
    }

  claim result.until
    == if calls.last() is some(it) and day < it.again and not is_newly_broken {
      some(it.again)
    } else {
      none
    }

  // No call keeps anyone off the list for more than 63 days.
  claim if every call in calls { call.recorded + 64 <= day } {
    result.promised == 0 and result.until is none
  }

  last_call = calls.last() else return FollowUp {}
  until = if last_call.again > day { some(last_call.again) } else { none }
  tallies = tally(calls, payments)
  latest = tallies.last() else return FollowUp { until }
  state = state_of(tallies, tallies.size - 1, day)
  broke_since = state == :broken and last_call.recorded <= latest.promise.by + days_of_grace
  FollowUp {
    is_broken: state == :broken,
    promised: if state == :waiting { latest.promise.amount - latest.paid } else { 0 },
    until: if broke_since { none } else { until },
  }
}
