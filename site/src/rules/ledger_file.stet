// A ledger as a CSV file, with a row for each entry.
import csv
import time { Date }
import unicode
import ./csv_file { Unreadable, is_blank, with_line_feeds }
import ./ledger { Day, Dollars, Entry, Kind, most_cents, without_capitals }

// These and `most_cents` keep cents times days, which a slip is worked out from, within an Int.
const years = (1970, 2169)

type KindName = invoice | payment | credit_note | allocation | dispute | resolution

data Row {
  recorded: Date,
  dated: Date?,
  customer: Text,
  region: Text,
  kind: KindName,
  invoice: Text?,
  amount: Dollars?,
  due: Date?,
  note: Text?,
}

Row is csv.Csv

// What's wrong with a file's entries. `at` and `first` are places in the list of them.
type Fault =
  | bad_entry(at: Int, reason: Text)
  | respelled(at: Int, column: Text, name: Text, first: Int, first_spelling: Text)

// A file is taken whole or not at all, since a ledger with a row missing would mislead.
pub fn read(file: Str) -> List<Entry> {
  text = with_line_feeds(file)
  rows = read_rows(text) catch error { fail Unreadable { reason: "{error}" } }
  if rows.is_empty() { fail Unreadable { reason: "it has no entries" } }
  checked_entries(rows) catch fault {
    fail Unreadable { reason: describe(fault, entry_lines(text)) }
  }
}

// A file may lack the optional columns. But one that it has, as "Dated" say, mustn't be passed
// over.
fn read_rows(text: Str) -> List<Row> {
  var header = csv.reader(text, ',')
  _ = header.next()
  headings = header.row.map(heading => unicode.trim(heading).lower_ascii())
  optional: List<Str> = ["dated", "note"]
  lacking = optional.filter(name => not headings.has(name))
  csv.decode<Row>(text, ',', csv.RecordOptions { allow_missing: lacking, unescape_formulas: true })
}

// The line that each entry starts on. It takes a second reading, so only a refusal asks for it.
fn entry_lines(text: Str) -> List<Int> {
  var rows = csv.reader(text, ','), lines = List<Int>()
  while rows.next() catch _ { panic("the file has been read") } {
    if not is_blank(rows.row) { lines.push(rows.line) }  // `csv.decode` skipped the blank ones.
  }

  lines[1..]  // The first has the headings.
}

fn describe(fault: Fault, lines: [Int]) -> Text {
  match fault {
    :bad_entry(at, reason) => "line {lines[at]} {reason}"
    :respelled(at, column, name, first, spelling) => {
      "line {lines[at]} has the {column} \"{name}\", which line {lines[first]} writes as \"{spelling}\""
    }
  }
}

fn checked_entries(rows: [Row]) -> List<Entry> {
  var entries = List<Entry>(), cents = 0
  for at, row in rows {
    entry = to_entry(row) catch problem { fail Fault.bad_entry(at, problem.reason) }

    // A resolution's amount is only a limit on what it ends, so it can't make anything overflow.
    added = if entry.kind is :resolution { 0 } else { entry.amount }
    if added > most_cents - cents { fail Fault.bad_entry(at, "takes the file past $100 billion") }
    cents += added
    entries.push(entry)
  }

  check_spellings(entries)
  check_invoice_numbers(entries)
  check_resolution_dates(entries)
  entries
}

fn to_entry(row: Row) -> Entry {
  entry = Entry {
    recorded: to_day(row.recorded),
    dated: to_day(row.dated else row.recorded),
    customer: unicode.trim(row.customer),
    region: unicode.trim(row.region),
    kind: to_kind(row),
    invoice: unicode.trim(row.invoice else ""),
    amount: to_cents(row),
    note: row.note else "",
  }

  if entry.customer.is_empty() { fail Unreadable { reason: "has no customer" } }
  if entry.region.is_empty() { fail Unreadable { reason: "has no region" } }
  if entry.dated > entry.recorded { fail Unreadable { reason: "is dated after it was recorded" } }
  if entry.invoice.is_empty() and entry.kind is not (:payment | :credit_note) {
    fail Unreadable { reason: "has no invoice number" }
  }

  entry
}

fn to_day(date: Date) -> Day {
  if not years.0 <= date.year <= years.1 {
    fail Unreadable { reason: "has a date outside {years.0} to {years.1}" }
  }

  date.day_number()
}

fn to_cents(row: Row) -> Int {
  cents = row.amount?.units else 0
  if cents <= 0 and row.kind != :resolution {
    fail Unreadable { reason: "needs an amount above zero" }
  }

  if cents < 0 { fail Unreadable { reason: "has an amount below zero" } }
  cents
}

fn to_kind(row: Row) -> Kind {
  match row.kind {
    :invoice => :invoice(to_day(row.due else fail Unreadable { reason: "has no due date" }))
    :payment => :payment
    :credit_note => :credit_note
    :allocation => :allocation
    :dispute => :dispute
    :resolution => :resolution
  }
}

// A file can't say whether "Ash" and "ASH" are one customer, and either guess could have the wrong
// money chased. An invoice number only has to agree with its own customer's.
fn check_spellings(entries: [Entry]) {
  var first_seen = Map<(Text, Text, Text), (Int, Text)>()
  for at, entry in entries {
    names: List<(Str, Str, Str)> = [
      ("customer", "", entry.customer),
      ("region", "", entry.region),
      ("invoice", entry.customer, entry.invoice),
    ]
    for (column, owner, name) in names {
      (first, spelling) =
        first_seen.get_or_insert((column, owner, without_capitals(name)), (at, name))
      if spelling != name { fail Fault.respelled(at, column, name, first, spelling) }
    }
  }
}

// Money for an unknown invoice can wait as unapplied credit, but a dispute about one would be lost.
fn check_invoice_numbers(entries: [Entry]) {
  var recorded = Map<(Text, Text), Day>()
  for at, entry in entries {
    if entry.kind is not :invoice(_) { continue }
    id: (Text, Text) = (entry.customer, entry.invoice)
    if recorded.has(id) { fail Fault.bad_entry(at, "repeats invoice {entry.invoice}") }
    recorded[id] = entry.recorded
  }

  for at, entry in entries {
    if entry.kind is :payment | :credit_note { continue }
    if recorded.get((entry.customer, entry.invoice)) is some(day) and day <= entry.recorded {
      continue
    }

    fail Fault.bad_entry(
      at,
      "is about invoice {entry.invoice}, which isn't on that account by then",
    )
  }
}

// A resolution can't have ended a dispute that was raised after its date. The sort keeps a day's
// entries in the file's order, as the books do.
fn check_resolution_dates(entries: [Entry]) {
  var last_disputed = Map<(Text, Text), Day>()
  for at in List.filled_by(entries.size, at => at).sorted_by(at => entries[at].recorded) {
    entry = entries[at]
    id: (Text, Text) = (entry.customer, entry.invoice)
    latest = max(last_disputed.get(id) else entry.dated, entry.dated)
    if entry.kind is :dispute { last_disputed[id] = latest }
    if entry.kind is :resolution and entry.dated < latest {
      fail Fault.bad_entry(
        at,
        "is a resolution dated before a dispute that invoice {entry.invoice} already has",
      )
    }
  }
}

pub fn write(entries: [Entry]) -> Text {
  var writer = csv.Writer.for_people(',')
  writer.write_header<Row>()
  for entry in entries {
    writer.write_record(to_row(entry)) catch _ { panic("a row has the header's columns") }
  }

  writer.take_text()
}

fn to_row(entry: Entry) -> Row {
  Row {
    recorded: Date.from_day_number(entry.recorded),
    dated: Date.from_day_number(entry.dated),
    customer: entry.customer,
    region: entry.region,
    kind: match entry.kind {
      :invoice(_) => :invoice
      :payment => :payment
      :credit_note => :credit_note
      :allocation => :allocation
      :dispute => :dispute
      :resolution => :resolution
    },
    invoice: entry.invoice,
    amount: Dollars.units(entry.amount),
    due: if entry.kind is :invoice(due) { Date.from_day_number(due) } else { none },
    note: entry.note,
  }
}
