import ../sample/invent { invent_ledger }
import ./examples { Filler, Small, entry, filled }

const header = "recorded,dated,customer,region,kind,invoice,amount,due,note\n"
const first = "2026-01-05,,Ash,North,invoice,A,10.05,2026-02-04,\n"

fn reason_for(file: Str) -> Text {
  _ = read(file) catch problem { return problem.reason }
  "none"
}

fn problem_with(row: Str) -> Text { reason_for("{header}{first}{row}\n") }

test "an invented ledger reads back as it was written" {
  entries = invent_ledger(1, 20_878)
  expect read(write(entries)) == entries
}

test "every kind of entry keeps its amount through a file" (cents: u32) {
  kind = each(Kind.invoice(30), :payment, :credit_note, :allocation, :dispute, :resolution)
  number = if kind is :invoice(_) { "B" } else { "A" }
  entries = [entry(0, :invoice(30), "A", 1000), entry(5, kind, number, Int(cents) + 1)]
  expect read(write(entries)) == entries
}

test "an entry with no date of its own is dated when it was recorded" {
  entry = read("{header}{first}")[0]
  expect (entry.recorded, entry.dated, entry.amount) == (20_458, 20_458, 1005)
  expect entry.kind == :invoice(20_488)
}

test "a row that would mislead is refused, with its line and the reason" (fillers: List<Filler>) {
  (row, reason) = each(
    ("2026-01-06,, ,North,payment,A,1,,", "has no customer"),
    ("2026-01-06,,Ash, ,payment,A,1,,", "has no region"),
    ("2026-01-06,,Ash,North,payment,A,-1,,", "needs an amount above zero"),
    ("2026-01-06,,Ash,North,dispute,A,,,", "needs an amount above zero"),
    ("2026-01-06,,Ash,North,invoice,B,1,,", "has no due date"),
    ("2026-01-06,,Ash,North,dispute,,1,,", "has no invoice number"),
    ("2026-01-06,2026-01-07,Ash,North,payment,A,1,,", "is dated after it was recorded"),
    ("2026-01-06,,Ash,North,invoice,B,1,9999-01-01,", "has a date outside 1970 to 2169"),
    ("2026-01-06,,Ash,North,invoice,A,1,2026-03-01,", "repeats invoice A"),
    ("2026-01-06,,Ash,North,payment,A,99999999999,,", "takes the file past $100 billion"),
    ("2026-01-06,,Ash,North,dispute,a,1,,", `has the invoice "a", which line 2 writes as "A"`),
    (
      "2026-01-04,,Ash,North,dispute,A,1,,",
      "is about invoice A, which isn't on that account by then",
    ),
    (
      "2026-01-06,,Yew,North,dispute,A,1,,",
      "is about invoice A, which isn't on that account by then",
    ),
  )
  above = header + first + filled(fillers, 9, "2026-01-06,,Ash,North,payment,,1,,")
  file = "{above}{row}\n,,,,,,,,\n".replace("\n", each("\n", "\r\n", "\r"))
  expect reason_for(file) == "line {above.lines().size + 1} {reason}"
}

test "a cell that can't be read is refused for its line too" (fillers: List<Filler>) {
  above = header + filled(fillers, 9, "2026-01-06,,Ash,North,payment,,1,,")
  row = each(first.replace("2026-01-05", "5/1/2026"), first.replace("10.05", "1.005"), "Ash,1")
  expect reason_for(above + row).ends_with("on line {above.lines().size + 1}")
}

test "each line of a note counts, in a file whose lines end in CR too" {
  file = "{header}{first.replace(",\n", ",\"Two\nlines\"\n")}{first}".replace("\n", "\r")
  expect reason_for(file) == "line 4 repeats invoice A"
}

test "a resolution's amount doesn't count toward the limit on a file" {
  expect problem_with("2026-01-06,,Ash,North,resolution,A,999999999999,,") == "none"
}

test "money needn't name a known invoice" {
  expect problem_with("2026-01-06,,Ash,North,payment,,1,,") == "none"
  expect problem_with("2026-01-06,,Ash,North,credit_note,Z,1,,") == "none"
}

test "fractions of a cent, other tables and empty files are refused" {
  expect problem_with("2026-01-06,,Ash,North,payment,A,1.005,,").contains("amount")
  expect read(each("", header, "name,age\nAda,36")) fails Unreadable { .. }
}

test "a name that a spreadsheet would run is written safely, and reads back" {
  entries = read(header + first.replace("Ash", "=Ash"))
  expect write(entries).contains("'=Ash")
  expect read(write(entries)) == entries
}

test "a column headed Dated isn't passed over" {
  late_news = "2026-03-20,2026-02-04,Ash,North,payment,A,10.05,,\n"
  expect read(header.replace("dated", "Dated") + first + late_news) fails Unreadable { .. }
}

test "a heading with other capitals or stray spaces is refused by name, in any column" {
  (start, line_end) = (each("", "\u{feff}"), each("\n", "\r\n", "\r"))
  for name in csv.column_names<Row>() {
    for typed in [name.upper_ascii(), " {name}", "{name}\u{a0}"] {
      file = start + header.replace(name, typed) + first
      expect reason_for(file.replace("\n", line_end)).contains(name)
    }
  }
}

test "a file may leave out `dated` and `note`, and have columns of its own" {
  plain = "recorded,customer,region,kind,invoice,amount,due,Rep\n2026-01-05,Ash,North,invoice,A,10.05,2026-02-04,Jo\n"
  expect read(plain.replace("\n", each("\n", "\r\n", "\r"))) == read(header + first)
}

test "a space that can't be seen doesn't make another customer, region or invoice" {
  space = each(" ", "\t", "\u{a0}", "\u{3000}", "\u{feff}")
  row = "2026-02-04,,Ash{space},{space}North,payment,A{space},10.05,,\n"
  payment = read(header + first + row)[1]
  expect (payment.customer, payment.region, payment.invoice) == ("Ash", "North", "A")
}

// A dispute or a resolution, with few days and invoices to choose from, so that they often meet.
data Turn { recorded: Small, lag: Small, is_birch: Bool, is_second: Bool, is_dispute: Bool }

fn Turn.entry(self) -> Entry {
  kind: Kind = if @is_dispute { :dispute } else { :resolution }
  (customer, number) = (if @is_birch { "Birch" } else { "Ash" }, if @is_second { "B" } else { "A" })
  Entry {
    ..entry(10 + @recorded, kind, number, 1, customer: customer),
    dated: 10 + @recorded - @lag,
  }
}

fn is_too_early(at: Int, entries: [Entry]) -> Bool {
  ended = entries[at]
  for place, raised in entries {
    if ended.kind is :resolution
        and raised.kind is :dispute
        and (raised.customer, raised.invoice) == (ended.customer, ended.invoice)
        and (raised.recorded < ended.recorded or (raised.recorded == ended.recorded and place < at))
        and ended.dated < raised.dated {
      return true
    }
  }

  false
}

test "a file is refused just when a resolution is dated before a dispute that it could end" (
  turns: List<Turn>,
) {
  bills = ["Ash", "Birch"].flat_map(
    name => ["A", "B"].map(number => entry(0, :invoice(30), number, 1000, customer: name))
  )
  entries = turns.map(turn => turn.entry()) + bills
  at_fault = List.filled_by(entries.size, at => at).filter(at => is_too_early(at, entries))
  reason = reason_for(write(entries))
  if at_fault.is_empty() {
    expect reason == "none"
  } else {
    expect at_fault.any(at => reason.starts_with("line {at + 2} is a resolution dated before"))
  }
}

table Word | small: Str | capitals: Str {
  plain    | "emile"    | "EMILE"
  accented | "émile"    | "ÉMILE"
  greek    | "οδος"     | "ΟΔΟΣ"
  german   | "straße"   | "STRASSE"
  turkish  | "ılık iş"  | "ILIK İŞ"
}

data Name { word: Word, is_in_capitals: Bool }
data Names { customer: Name, region: Name, invoice: Name }

fn Name.text(self) -> Str {
  if @is_in_capitals { @word.capitals } else { @word.small }
}

// The two spellings of each name that the rows write differently.
fn Names.clashes(self, other: Names) -> List<(Name, Name)> {
  var pairs: List<(Name, Name)> = [(@customer, other.customer), (@region, other.region)]
  if @customer == other.customer { pairs.push((@invoice, other.invoice)) }
  pairs.filter(pair => pair.0.word == pair.1.word and pair.0 != pair.1)
}

test "a file is refused just when two names differ only in capitals, at the first that does" (
  rows: List<Names>,
) {
  entries = rows.map(it => Entry {
    ..entry(5, :payment, it.invoice.text(), 1, customer: it.customer.text()),
    region: it.region.text(),
  })

  reason = reason_for(write(entries + [entry(5, :payment, "", 1)]))
  for at, row in rows {
    clashes = rows[..at].flat_map(earlier => row.clashes(earlier))
    if clashes.is_empty() { continue }
    expect reason.starts_with("line {at + 2} ")
    expect clashes.any(pair => reason.contains(pair.0.text()) and reason.contains(pair.1.text()))
    return
  }

  expect reason == "none"
}
