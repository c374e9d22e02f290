// A call that was made, and the rules that the form and a file of calls both have to meet.
import json { Json }
import unicode
import ./ledger { Cents, Day, Dollars, most_cents }

pub const usual_days_to_next_call = 7
pub const most_days_ahead = 60

pub data Promise { amount: Cents, by: Day } where 0 < amount <= most_cents

// `again` is the "Call again" date.
pub data LoggedCall { recorded: Day, customer: Text, again: Day, promise: Promise?, note: Text }
  where 1 <= again - recorded <= most_days_ahead
    and (promise is none or promise is some(it) and 0 <= it.by - recorded <= most_days_ahead)

pub Promise is Json
pub LoggedCall is Json

pub table Mistake | reason: Str {
  again           | "“Call again” has to be 1 to 60 days after the call"
  lone_amount     | "a promised amount needs a “Pay by” date"
  lone_date       | "a “Pay by” date needs a promised amount"
  unclear_amount  | "the amount has to be in dollars and whole cents, such as 2500.00"
  amount          | "the amount has to be above zero, and no more than $100 billion"
  by              | "“Pay by” has to be 0 to 60 days after the call"
}

pub fn checked_call(
  recorded: Day,
  customer: Str,
  again: Day?,
  amount: Int?,
  by: Day?,
  note: Str,
) -> LoggedCall {
  spec is_promise_right = match (amount, by) {
    (some(cents), some(day)) => 0 < cents <= 10_000_000_000_000 and 0 <= day - recorded <= 60
    (none, none) => true
    else => false
  }

  claim succeeds == (again is some(day) and 1 <= day - recorded <= 60 and is_promise_right)
  claim if succeeds {
    (result.recorded, result.customer) == (recorded, customer)
      and again == result.again
      and result.promise?.amount == amount
      and result.promise?.by == by
  }

  next = again else fail Mistake.again
  if not 1 <= next - recorded <= most_days_ahead { fail Mistake.again }
  promise = checked_promise(recorded, amount, by)
  LoggedCall { recorded, customer, again: next, promise, note: unicode.trim(note) }
}

fn checked_promise(recorded: Day, amount: Int?, by: Day?) -> Promise? {
  if amount is none and by is none { return none }
  cents = amount else fail Mistake.lone_date
  if not 0 < cents <= most_cents { fail Mistake.amount }
  day = by else fail Mistake.lone_amount
  if not 0 <= day - recorded <= most_days_ahead { fail Mistake.by }
  Promise { amount: cents, by: day }
}

// Returns the cents, or none for a blank. It takes an amount as the page shows one, but refuses any
// other comma, which might be meant as a decimal point.
pub fn read_amount(typed: Str) -> Int? {
  trimmed = unicode.trim(typed)
  if trimmed.is_empty() { return none }
  figure = trimmed.strip_prefix("$") else trimmed
  (whole, fraction) = figure.cut('.')
  groups = whole.split(',').list()
  is_grouped = groups.size == 1 or (groups[0].size > 0 and groups[1..].all(it => it.size == 3))
  if not is_grouped { fail Mistake.unclear_amount }
  (Dollars.read("{groups.join("")}.{fraction else ""}") else fail Mistake.unclear_amount).units
}
