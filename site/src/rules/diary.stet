// The calls that had been made by a day, and the payments that might keep their promises.
import ./books { Books }
import ./ledger { Day, Entry, without_capitals }
import ./logged_call { LoggedCall }
import ./promises { FollowUp, Tally, follow_up, is_oldest_first, tally }

// A call in the log. Its customer's key is worked out once, and not at each move of the handle.
pub type Filed { pub readonly id: Text, pub readonly call: LoggedCall, customer_key: Text }
  claim @customer_key == without_capitals(@call.customer)

pub fn Filed.new(id: Str, call: LoggedCall) -> Filed {
  Filed { id, call, customer_key: without_capitals(call.customer) }
}

// The page reads calls from one of these, and never from the log, which keeps later ones out.
pub type Diary {
  pub readonly day: Day,
  pub readonly calls: List<Filed>,
  calls_by_key: Map<Text, List<Filed>>,
  payments_by_customer: Map<Text, List<Entry>>,
}
  claim every it in @calls { it.call.recorded <= @day }
  claim is_by_day(@calls)
  claim every key: Text {
    identical(@calls_by_key.get(key) else [], @calls.filter(it => it.customer_key == key))
  }

spec fn is_by_day(calls: [Filed]) -> Bool {
  every later in 0..calls.size {
    every earlier in 0..later { calls[earlier].call.recorded <= calls[later].call.recorded }
  }
}

// `log` is in the order in which its calls were added.
pub fn Diary.new(log: [Filed], books: Books) -> Diary {
  claim result.day == books.day
  claim is_permutation(result.calls, log.filter(it => it.call.recorded <= books.day))
  claim every name: Text {
    identical(
      result.payments_from(name),
      books.entries.filter(it => it.kind is :payment).filter(it => it.customer == name),
    )
  }

  compile(
    log.filter(it => it.call.recorded <= books.day),
    books.entries.filter(it => it.kind is :payment),
    books.day,
  )
}

// With this, the call list is as if no calls had been logged.
pub fn Diary.blank(day: Day) -> Diary { compile([], [], day) }

fn compile(take calls: List<Filed>, payments: [Entry], day: Day) -> Diary {
  proved require every it in calls { it.call.recorded <= day }
  claim every name: Text {
    identical(result.payments_from(name), payments.filter(it => it.customer == name))
  }

  calls.sort_by(it => it.call.recorded)
  calls_by_key = calls.group_by(it => it.customer_key)
  Diary { day, calls, calls_by_key, payments_by_customer: payments.group_by(it => it.customer) }
}

// The oldest comes first.
pub fn Diary.calls_to(self, customer: Str) -> [Filed] {
  claim identical(
    result,
    @calls.filter(it => without_capitals(it.call.customer) == without_capitals(customer)),
  )

  key = without_capitals(customer)
  prove every it in @calls { it.customer_key == without_capitals(it.call.customer) }
  prove identical(
    @calls.filter(it => it.customer_key == key),
    @calls.filter(it => without_capitals(it.call.customer) == key),
  )
  @calls_by_key.get(key) else []
}

pub fn Diary.payments_from(self, customer: Str) -> [Entry] {
  @payments_by_customer.get(customer) else []
}

pub fn Diary.tallies_for(self, customer: Str) -> List<Tally> {
  tally(@calls_to(customer).map(it => it.call), @payments_from(customer))
}

pub fn Diary.follow_up(self, customer: Str) -> FollowUp {
  follow_up(@calls_to(customer).map(it => it.call), @payments_from(customer), @day)
}

// Two logs that differ only in what was recorded after a day give the same diary for that day.
pub proof fn later_calls_change_nothing(one: [Filed], other: [Filed], books: Books) {
  require identical(
    one.filter(it => it.call.recorded <= books.day),
    other.filter(it => it.call.recorded <= books.day),
  )
  claim identical(Diary(one, books), Diary(other, books))
}
