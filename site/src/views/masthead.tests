// Opening, refusing and saving a ledger.
import test_tabs { css, open_tab }
import ../testing/ledgers { ledger_heading, lone_ledger, old_debt_ledger, with_rows }
import ../testing/shown { shown_list, shown_list_on, shown_sum }
import ../testing/small_ledger { open_small }
import ../testing/steps { choose_file, go_to, open_calls, open_in, open_with }

with test_tabs

test "an invented ledger can be saved, replaced and opened again" {
  tab = open_tab("/")
  before = shown_sum(tab)
  tab.click("Save CSV")
  tab.click("Invent another")
  expect shown_sum(tab) != before
  choose_file(tab, "saved.csv", tab.downloads()[0].body)
  expect shown_sum(tab) == before
}

test "a saved file tells a spreadsheet that it's UTF-8" {
  tab = open_small()
  tab.click("Save CSV")
  tab.click("Save the call list")
  expect tab.downloads().map(file => file.body.starts_with("\u{feff}")) == [true, true]
}

test "a file that can't be read says why, and leaves the ledger as it was" {
  tab = open_small()
  before = shown_sum(tab)
  choose_file(tab, "empty.csv", "recorded,customer,region,kind,invoice,amount,due\n".bytes)
  expect tab.is_visible("empty.csv wasn't opened: it has no entries.")
  choose_file(tab, "picture.csv", [0xff, 0xd8])
  expect tab.is_visible("picture.csv wasn't opened: it isn't UTF-8 text.")
  expect shown_sum(tab) == before
}

// Returns what the page says, having checked that the ledger that was open is as it was.
fn refusal_of(rows: [Text]) -> Text {
  tab = open_with(lone_ledger)
  before = (tab.texts(css(".source")), shown_sum(tab))
  choose_file(tab, "bad.csv", with_rows(lone_ledger, rows).bytes)
  screen = tab.screen()
  reason = screen.cut_text("bad.csv wasn't opened: ").1 else return "It opened."
  expect (tab.texts(css(".source")), shown_sum(tab)) == before
  reason.cut_text(" [Dismiss").0
}

test "a resolution with a negative amount is refused" {
  expect refusal_of([
    "2026-09-10,,Ash,North,dispute,A1,10000.00,,",
    "2026-11-01,,Ash,North,resolution,A1,1000.00,,",
    "2026-12-01,,Ash,North,resolution,A1,-5.00,,",
  ]) == "line 11 has an amount below zero."
}

test "a resolution that's dated before its dispute is refused, but one of the same date isn't" {
  raised: List<Text> = ["2026-11-05,,Ash,North,dispute,A1,10000.00,,"]
  expect refusal_of(raised + ["2026-11-10,2026-11-01,Ash,North,resolution,A1,,,"])
    == "line 10 is a resolution dated before a dispute that invoice A1 already has."
  tab = open_with(lone_ledger, rows: raised + ["2026-11-10,2026-11-05,Ash,North,resolution,A1,,,"])
  expect shown_list_on(tab, "2026-12-01") == "Ash, +26 days, $10,000.00"
}

test "a file that writes a name in two ways is refused, with both" {
  (rows, reason) = each(
    (
      "2026-10-01,,ASH,North,payment,A1,10000.00,,",
      `line 9 has the customer "ASH", which line 2 writes as "Ash".`,
    ),
    (
      "2026-10-01,,Ash,NORTH,payment,A1,10000.00,,",
      `line 9 has the region "NORTH", which line 2 writes as "North".`,
    ),
    (
      "2026-10-01,,Ash,North,payment,a1,10000.00,,",
      `line 9 has the invoice "a1", which line 8 writes as "A1".`,
    ),
    (
      "2026-10-01,,Émile,North,payment,,1.00,,\n2026-10-01,,émile,North,payment,,1.00,,",
      `line 10 has the customer "émile", which line 9 writes as "Émile".`,
    ),
  )
  expect refusal_of([rows]) == reason
}

test "two customers may share an invoice number, however it's written" {
  tab = open_with(lone_ledger, rows: ["2026-09-01,,Birch,North,invoice,a1,1.00,2026-10-01,"])
  go_to(tab, "2026-12-01")
  expect shown_sum(tab) == "$0.00 $0.00 $0.00 $10,001.00 $0.00 $0.00 $10,001.00"
}

test "names that differ only in their inner spaces are two customers" {
  tab = open_with(ledger_heading, rows: [
    "2026-10-01,,Ash Ltd,North,invoice,A1,10000.00,2026-10-31,",
    "2026-10-30,,Ash  Ltd,North,payment,A1,10000.00,,",
  ])
  expect shown_sum(tab) == "$0.00 $0.00 $0.00 $0.00 $10,000.00 $10,000.00 $0.00"
  expect shown_list(tab) == "Ash Ltd, Old debt, $10,000.00"
}

test "a second spelling is reported ahead of a repeated invoice, and a short row is refused" {
  set_time_limit(120s)
  repeated = "2027-01-02,,Ash,North,invoice,A1,1.00,2027-02-01,"
  respelled = "2027-01-02,,ASH,North,invoice,A3,1.00,2027-02-01,"
  (rows, reason): (List<Text>, Text) = each(
    ([repeated, respelled], `line 20 has the customer "ASH", which line 2 writes as "Ash"`),
    ([repeated], "line 19 repeats invoice A1"),
    ([",,,"], "a row has a different number of cells than the header, on line 19"),
  )
  tab = open_tab("/")
  choose_file(tab, "ledger.csv", with_rows(old_debt_ledger, rows).bytes)
  expect tab.is_visible("ledger.csv wasn't opened: {reason}.")
}

fn with_a_blank_fourth_line() -> Text {
  lines = old_debt_ledger.lines()
  "{lines[..3].join("\n")}\n,,,,,,,,\n{lines[3..].join("\n")}"
}

test "a ledger's refusal gives the row's line, whatever is wrong with it" {
  set_time_limit(120s)
  text = with_a_blank_fourth_line()
  (changed, words) = each(
    (text.replace("C1,700.00", "C1,-5"), "line 19 needs an amount above zero."),
    (text.replace("2026-10-02", "10/2/2026"), "such as 2026-01-02, on line 19."),
    (
      "{text}\n2027-01-02,,ASH,North,invoice,A3,1.00,2027-02-01,",
      `line 20 has the customer "ASH", which line 2 writes as "Ash".`,
    ),
  )
  tab = open_tab("/")
  choose_file(tab, "ledger.csv", changed.bytes)
  expect tab.has_text(css(".toast"), words)
}

test "a row of bare commas is skipped in a ledger, and in a file of calls" {
  set_time_limit(120s)
  tab = open_tab("/")
  open_in(tab, with_a_blank_fourth_line())
  expect tab.texts(css(".source")) == ["ledger.csv · 17 entries so far"]
  open_calls(tab, [
    ",,,,,",
    "2027-02-02,Ash,2027-02-09,5000.00,2027-02-15,",
    "2027-02-22,Ash,2027-02-24,,,No answer",
    ",,,,,",
  ])
  expect tab.is_visible("Added 2 calls.")
}
