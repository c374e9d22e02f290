// Short ways for tests to write entries and calls.
import ./account { Account }
import ./diary { Filed }
import ./ledger { Cents, Day, Entry, Kind }
import ./logged_call { LoggedCall, Promise }

pub fn entry(day: Day, kind: Kind, invoice: Str, amount: Cents, customer: Str = "Ash") -> Entry {
  Entry { recorded: day, dated: day, customer, region: "North", kind, invoice, amount }
}

pub fn called(day: Day, again: Day, customer: Str = "Ash") -> LoggedCall {
  LoggedCall { recorded: day, customer, again, promise: none, note: "" }
}

// The next call is due the day after.
pub fn promised(day: Day, amount: Cents, by: Day, customer: Str = "Ash") -> LoggedCall {
  LoggedCall { ..called(day, day + 1, customer: customer), promise: Promise { amount, by } }
}

pub fn log_of(calls: [LoggedCall]) -> List<Filed> {
  List.filled_by(calls.size, at => Filed("{at}", calls[at]))
}

pub fn account_of(entries: [Entry]) -> Account {
  var account = Account("Ash", "North")
  for next in entries { account.record(next) }
  account
}

// Five invoices that were each paid `late` days after they were due, all by about day 50.
pub fn history(late: Int, customer: Str = "Ash") -> List<Entry> {
  var entries = List<Entry>()
  for day in 0..5 {
    entries.push(entry(day, :invoice(day + 30), "H{day}", 1000, customer: customer))
    entries.push(entry(day + 30 + late, :payment, "H{day}", 1000, customer: customer))
  }

  entries
}

// What a file can have between one row and the next.
pub type Filler = blank_line | bare_commas | row | row_of_two_lines

// `row` is a good one, which ends with a blank note.
pub fn filled(fillers: [Filler], columns: Int, row: Str) -> Text {
  lines = fillers.map(it => match it {
    :blank_line => "\n"
    :bare_commas => "{",".repeat(columns - 1)}\n"
    :row => "{row}\n"
    :row_of_two_lines => "{row}\"Two\nlines\"\n"
  })

  lines.join("")
}

// A generated entry. There are few customers, invoices and days, so that entries often meet.
pub data Step { day: Tens, lag: Small, customer: Bool, invoice: Small, kind: Verb, amount: u8 }
pub type Tens = Int where 0 <= it <= 15
pub type Small = Int where 0 <= it <= 2
pub type Verb = invoice | payment | credit_note | allocation | dispute | resolution

// Two customers with a habit and open invoices, and then the steps, between days 100 and 250.
pub fn ledger_of(steps: [Step]) -> List<Entry> {
  var entries = history(10) + history(-3, customer: "Birch")
  for customer in ["Ash", "Birch"] {
    entries.push(entry(90, :invoice(105), "0", 200, customer: customer))
    entries.push(entry(90, :invoice(150), "1", 150, customer: customer))
  }

  for step in steps { entries.push(entry_for(step)) }
  entries
}

fn entry_for(step: Step) -> Entry {
  day = 100 + step.day * 10
  dated = day - step.lag * 25
  kind: Kind = match step.kind {
    :invoice => :invoice(dated + 14)
    :payment => :payment
    :credit_note => :credit_note
    :allocation => :allocation
    :dispute => :dispute
    :resolution => :resolution
  }

  customer = if step.customer { "Birch" } else { "Ash" }
  Entry { ..entry(day, kind, "{step.invoice}", step.amount, customer: customer), dated }
}
