// The calls that had been made by a day, and the payments that might keep their promises.
import ./books { Books }
import ./ledger { Day, Entry, without_capitals }
import ./logged_call { LoggedCall }
import ./promises { FollowUp, follow_up }

// A call in the log. Its customer's key is worked out once, and not at each move of the handle.
pub type Filed { pub readonly id: Text, pub readonly call: LoggedCall, customer_key: Text }

pub fn Filed.new(id: Str, call: LoggedCall) -> Filed {
  Filed { id, call, customer_key: without_capitals(call.customer) }
}

// The page reads calls from one of these, and never from the log, which keeps later ones out.
pub type Diary {
  pub readonly day: Day,
  pub readonly calls: List<Filed>,
  calls_by_key: Map<Text, List<Filed>>,
  payments_by_customer: Map<Text, List<Entry>>,
}

// `log` is in the order in which its calls were added.
pub fn Diary.new(log: [Filed], books: Books) -> Diary {
  compile(
    log.filter(it => it.call.recorded <= books.day),
    books.entries.filter(it => it.kind is :payment),
    books.day,
  )
}

// With this, the call list is as if no calls had been logged.
pub fn Diary.blank(day: Day) -> Diary { compile([], [], day) }

fn compile(take calls: List<Filed>, payments: [Entry], day: Day) -> Diary {
  calls.sort_by(it => it.call.recorded)
  calls_by_key = calls.group_by(it => it.customer_key)
  Diary { day, calls, calls_by_key, payments_by_customer: payments.group_by(it => it.customer) }
}

// The oldest comes first.
pub fn Diary.calls_to(self, customer: Str) -> [Filed] {
  @calls_by_key.get(without_capitals(customer)) else []
}

pub fn Diary.payments_from(self, customer: Str) -> [Entry] {
  @payments_by_customer.get(customer) else []
}

pub fn Diary.follow_up(self, customer: Str) -> FollowUp {
  follow_up(@calls_to(customer).map(it => it.call), @payments_from(customer), @day)
}
