// Logged calls as a CSV file, with a row for each.
import csv
import time { Date }
import unicode
import ./csv_file { Unreadable, is_blank, with_line_feeds }
import ./ledger { Day, Dollars, without_capitals }
import ./logged_call { LoggedCall, Promise, checked_call, read_amount }

const headings: List<Text> = ["recorded", "customer", "again", "amount", "by", "note"]

// A file is taken whole or not at all, as a ledger is.
pub fn read(text: Str, today: Day) -> List<LoggedCall> {
  repaired = with_line_feeds(text)
  var rows = csv.named_reader(repaired, ',') catch error { fail malformed(error) }
  if headings.first_where(name => not rows.names.has(name)) is some(name) {
    fail on_line(rows.line, "there's no “{name}” heading")
  }

  var calls = List<LoggedCall>()
  while rows.next() catch error { fail malformed(error) } {
    if is_blank(rows.row) { continue }
    calls.push(to_call(rows, today) catch problem { fail on_line(rows.line, problem.reason) })
  }

  calls
}

fn on_line(line: Int, reason: Str) -> Unreadable {
  Unreadable { reason: "on line {line}, {reason}" }
}

fn malformed(error: csv.ParseError) -> Unreadable {
  on_line(error.line, error.kind.message().text())
}

fn to_call(row: csv.Reader, today: Day) -> LoggedCall {
  recorded = day_in(row, "recorded") else fail Unreadable { reason: "“recorded” is blank" }
  if recorded > today {
    fail Unreadable { reason: "the call is recorded after today" }
  }

  customer = cell(row, "customer")
  if customer.is_empty() { fail Unreadable { reason: "the call has no customer" } }
  (again, by) = (day_in(row, "again"), day_in(row, "by"))
  (amount, note) = (cell(row, "amount"), cell(row, "note"))
  checked_call(recorded, customer, again, read_amount(amount), by, note) catch mistake {
    fail Unreadable { reason: mistake.reason }
  }
}

fn cell(row: csv.Reader, heading: Str) -> Text {
  unicode.trim(csv.unescape_formula(row.get(heading) else panic("the file has every heading")))
}

fn day_in(row: csv.Reader, heading: Str) -> Day? {
  text = cell(row, heading)
  if text.is_empty() { return none }
  date = Date.read(text)
    else fail Unreadable { reason: "“{heading}” has to be a date such as 2027-02-15" }
  date.day_number()
}

pub fn write(calls: [LoggedCall]) -> Text {
  var writer = csv.Writer.for_people(',', [:general, :words, :general, :general, :general, :words])
  writer.write_row(headings)
  for call in calls {
    (amount, by) = call.promise.map(it => ("{Dollars.units(it.amount)}", date(it.by))) else ("", "")
    writer.write_row([date(call.recorded), call.customer, date(call.again), amount, by, call.note])
  }

  writer.take_text()
}

fn date(day: Day) -> Text { "{Date.from_day_number(day)}" }

// Each call that's there stands for one of the file's, so two that are just alike stay two.
pub fn not_yet_in(log: [LoggedCall], opened: [LoggedCall]) -> List<LoggedCall> {
  var unmatched = Map<LoggedCall, Int>(), fresh = List<LoggedCall>()
  for call in log { unmatched.get_or_insert(likeness(call), 0) += 1 }
  for call in opened {
    edit count = unmatched.get_or_insert(likeness(call), 0)
    if count > 0 { count -= 1 } else { fresh.push(call) }
  }

  fresh
}

fn likeness(call: LoggedCall) -> LoggedCall {
  LoggedCall { ..call, customer: without_capitals(call.customer) }
}
