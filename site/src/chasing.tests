// What a controller is told to chase, from files as they'd write them.
import test_tabs { BrowserTab, css, role }
import ./testing/ledgers { lone_ledger, with_rows }
import ./testing/shown { shown_list_on, shown_rows, shown_sum }
import ./testing/steps { choose, choose_file, go_to, open_file, open_with }

with test_tabs

// Returns what the page says, having checked that the ledger that was open is as it was.
fn refusal_of(rows: [Text]) -> Text {
  tab = open_with(lone_ledger)
  before = (tab.texts(css(".source")), shown_sum(tab))
  choose_file(tab, "bad.csv", with_rows(lone_ledger, rows).bytes)
  screen = tab.screen()
  reason = screen.cut_text("bad.csv wasn't opened: ").1 else return "It opened."
  expect (tab.texts(css(".source")), shown_sum(tab)) == before
  reason.cut_text(" [Dismiss").0
}

// The amounts of Ash's entries of this kind, newest first.
fn listed_amounts(tab: BrowserTab, kind: Str) -> List<Text> {
  choose(tab, "Ash")
  tab.click(role(:tab, "All entries"))
  shown_amounts(tab, kind)
}

fn shown_amounts(tab: BrowserTab, kind: Str) -> List<Text> {
  rows = shown_rows(tab, "account").filter(row => row.starts_with(kind))
  rows.map(row => "{row.cut_last('|').1?.trim() else panic("it has cells")}")
}

const partly_resolved: List<Text> = [
  "2026-09-10,,Ash,North,dispute,A1,10000.00,,",
  "2026-11-01,,Ash,North,resolution,A1,1000.00,,",
]

test "resolving $1,000 of $10,000 has only that chased, even once it's saved and opened again" {
  set_time_limit(120s)
  tab = open_with(lone_ledger, rows: partly_resolved)
  if each(false, true) {
    go_to(tab, "2027-01-20")
    tab.click("Save CSV")
    open_file(tab, "saved.csv", tab.downloads()[0].text())
  }

  expect shown_list_on(tab, "2026-12-01") == ""
  expect shown_sum(tab) == "$0.00 $0.00 $0.00 $10,000.00 $0.00 $0.00 $10,000.00"
  expect tab.is_visible("$9,000.00 is disputed")
  choose(tab, "Ash")
  expect tab.has_text(css(".verdict"), "has slipped by 3 days. No call")
  expect shown_list_on(tab, "2027-01-20") == "Ash, +8 days, $1,000.00"
}

test "each part of a dispute has its own clock, and a resolution keeps the file's amount" {
  set_time_limit(120s)
  (amount, listed, saved) = each(
    ("", "–", "0.00"),
    ("0.00", "–", "0.00"),
    ("9000.00", "$9,000.00", "9000.00"),
    ("20000.00", "$20,000.00", "20000.00"),
  )
  tab = open_with(
    lone_ledger,
    rows: partly_resolved + ["2026-12-01,,Ash,North,resolution,A1,{amount},,"],
  )
  expect shown_list_on(tab, "2026-12-11") == "Ash, New this week, +13 days, $10,000.00"
  expect tab.is_visible("$0.00 is disputed")
  expect listed_amounts(tab, "Dispute ended") == [listed, "$1,000.00"]
  tab.click("Save CSV")
  expect tab.downloads()[0].text().contains("2026-12-01,Ash,North,resolution,A1,{saved},,")
}

test "a resolution with a negative amount is refused" {
  expect refusal_of(partly_resolved + ["2026-12-01,,Ash,North,resolution,A1,-5.00,,"])
    == "line 11 has an amount below zero."
}

test "a resolution that's dated before its dispute is refused, but one of the same date isn't" {
  raised: List<Text> = ["2026-11-05,,Ash,North,dispute,A1,10000.00,,"]
  expect refusal_of(raised + ["2026-11-10,2026-11-01,Ash,North,resolution,A1,,,"])
    == "line 10 is a resolution dated before a dispute that invoice A1 already has."
  tab = open_with(lone_ledger, rows: raised + ["2026-11-10,2026-11-05,Ash,North,resolution,A1,,,"])
  expect shown_list_on(tab, "2026-12-01") == "Ash, +26 days, $10,000.00"
}

test "a payment in advance goes to the invoice that it names, and is timed by when it was made" {
  set_time_limit(120s)
  tab = open_with(lone_ledger, rows: [
    "2026-08-20,,Ash,North,payment,A1,10000.00,,",
    "2026-10-25,,Ash,North,invoice,A2,100.00,2026-11-24,",
  ])
  expect shown_list_on(tab, "2026-11-25") == ""
  expect shown_sum(tab) == "$0.00 $100.00 $0.00 $0.00 $0.00 $0.00 $100.00"
  expect tab.texts(css(".peak")) == ["Peak $500"]
  choose(tab, "Ash")
  expect tab.has_text(css(".verdict"), "has slipped by 1 day. No call")
  expect tab.count(css("#account circle[data-tip='A1: $10,000.00 paid, 42 days early']")) == 1
  go_to(tab, "2026-08-31")
  expect shown_sum(tab) == "$0.00 $0.00 $0.00 $0.00 $0.00 $10,000.00 -$10,000.00"
  go_to(tab, "2026-09-01")
  expect shown_sum(tab) == "$0.00 $0.00 $0.00 $0.00 $0.00 $0.00 $0.00"
}

test "an invoice takes what an allocation has left of its payment, and no other money" {
  tab = open_with(lone_ledger, rows: [
    "2026-08-01,,Ash,North,invoice,A0,3000.00,2026-08-31,",
    "2026-08-20,,Ash,North,payment,A1,10000.00,,",
    "2026-08-21,,Ash,North,payment,,500.00,,",
    "2026-08-25,2026-08-20,Ash,North,allocation,A0,3000.00,,",
  ])
  go_to(tab, "2026-09-01")
  expect shown_sum(tab) == "$3,000.00 $0.00 $0.00 $0.00 $0.00 $500.00 $2,500.00"
}

fn allocation_above(payment: Str) -> List<Text> {
  ["2026-10-01,,Ash,North,allocation,A1,10000.00,,", "2026-10-01,,Ash,North,payment,,{payment},,"]
}

test "an allocation finds a payment that's below it on the same day" {
  tab = open_with(lone_ledger, rows: allocation_above("10000.00"))
  expect shown_list_on(tab, "2026-12-01") == ""
  expect shown_sum(tab) == "$0.00 $0.00 $0.00 $0.00 $0.00 $0.00 $0.00"
  expect listed_amounts(tab, "Credit applied") == ["$10,000.00"]
}

test "an allocation that finds too little credit is listed with what it moved, and saved as it came" {
  tab = open_with(lone_ledger, rows: allocation_above("4000.00"))
  expect shown_list_on(tab, "2026-12-01") == "Ash, +61 days, $6,000.00"
  expect shown_sum(tab) == "$0.00 $0.00 $0.00 $6,000.00 $0.00 $0.00 $6,000.00"
  expect listed_amounts(tab, "Credit applied") == ["$4,000.00 of $10,000.00"]
  tab.click("Save CSV")
  expect tab.downloads()[0].text().contains("Ash,North,allocation,A1,10000.00,,")
}

test "both of an allocation's figures can be read in full" {
  tab = open_with(lone_ledger, rows: allocation_above("4000.00"))
  _ = listed_amounts(tab, "Credit applied")
  for width in [1280, 1100, 760, 360] {
    tab.resize(width, 800)
    expect not tab.overflows_horizontally(css("#account td", text: "$4,000.00 of $10,000.00"))
  }
}

test "each allocation is listed with its own figures, even if it moved nothing" {
  tab = open_with(lone_ledger, rows: [
    "2026-10-01,,Ash,North,allocation,A1,7.00,,",
    "2026-10-02,,Ash,North,allocation,H,8.00,,",
    "2026-10-02,,Ash,North,allocation,A1,9000.00,,",
    "2026-10-02,,Birch,North,invoice,A1,5.00,2026-11-01,",
    "2026-10-02,,Birch,North,allocation,A1,5.00,,",
    "2026-10-02,,Ash,North,allocation,A1,2000.00,,",
    "2026-10-02,,Ash,North,payment,,20000.00,,",
  ])
  go_to(tab, "2026-10-01")
  expect listed_amounts(tab, "Credit applied") == ["$0.00 of $7.00"]
  go_to(tab, "2026-10-02")
  expect shown_amounts(tab, "Credit applied")
    == ["$1,000.00 of $2,000.00", "$9,000.00", "$0.00 of $8.00", "$0.00 of $7.00"]
}

test "a file that writes a name in two ways is refused, with both" {
  (rows, reason) = each(
    (
      "2026-10-01,,ASH,North,payment,A1,10000.00,,",
      `line 9 has the customer "ASH", which line 2 writes as "Ash".`,
    ),
    (
      "2026-10-01,,Ash,NORTH,payment,A1,10000.00,,",
      `line 9 has the region "NORTH", which line 2 writes as "North".`,
    ),
    (
      "2026-10-01,,Ash,North,payment,a1,10000.00,,",
      `line 9 has the invoice "a1", which line 8 writes as "A1".`,
    ),
    (
      "2026-10-01,,Émile,North,payment,,1.00,,\n2026-10-01,,émile,North,payment,,1.00,,",
      `line 10 has the customer "émile", which line 9 writes as "Émile".`,
    ),
  )
  expect refusal_of([rows]) == reason
}

test "two customers may share an invoice number, however it's written" {
  tab = open_with(lone_ledger, rows: ["2026-09-01,,Birch,North,invoice,a1,1.00,2026-10-01,"])
  go_to(tab, "2026-12-01")
  expect shown_sum(tab) == "$0.00 $0.00 $0.00 $10,001.00 $0.00 $0.00 $10,001.00"
}
