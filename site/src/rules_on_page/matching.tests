// Which invoice money goes to, if it comes early or waits for an allocation.
import test_tabs { css }
import ../testing/ledgers { lone_ledger }
import ../testing/shown { shown_amounts, shown_list_on, shown_sum }
import ../testing/steps { choose, go_to, open_with, show_entries }

with test_tabs

test "a payment in advance goes to the invoice that it names, and is timed by when it was made" {
  set_time_limit(120s)
  tab = open_with(lone_ledger, rows: [
    "2026-08-20,,Ash,North,payment,A1,10000.00,,",
    "2026-10-25,,Ash,North,invoice,A2,100.00,2026-11-24,",
  ])
  expect shown_list_on(tab, "2026-11-25") == ""
  expect shown_sum(tab) == "$0.00 $100.00 $0.00 $0.00 $0.00 $0.00 $100.00"
  expect tab.texts(css(".peak")) == ["Peak $500"]
  choose(tab, "Ash")
  expect tab.has_text(css(".verdict"), "has slipped by 1 day. No call")
  expect tab.count(css("#account circle[data-tip='A1: $10,000.00 paid, 42 days early']")) == 1
  go_to(tab, "2026-08-31")
  expect shown_sum(tab) == "$0.00 $0.00 $0.00 $0.00 $0.00 $10,000.00 -$10,000.00"
  go_to(tab, "2026-09-01")
  expect shown_sum(tab) == "$0.00 $0.00 $0.00 $0.00 $0.00 $0.00 $0.00"
}

test "an invoice takes what an allocation has left of its payment, and no other money" {
  tab = open_with(lone_ledger, rows: [
    "2026-08-01,,Ash,North,invoice,A0,3000.00,2026-08-31,",
    "2026-08-20,,Ash,North,payment,A1,10000.00,,",
    "2026-08-21,,Ash,North,payment,,500.00,,",
    "2026-08-25,2026-08-20,Ash,North,allocation,A0,3000.00,,",
  ])
  go_to(tab, "2026-09-01")
  expect shown_sum(tab) == "$3,000.00 $0.00 $0.00 $0.00 $0.00 $500.00 $2,500.00"
}

fn allocation_above(payment: Str) -> List<Text> {
  ["2026-10-01,,Ash,North,allocation,A1,10000.00,,", "2026-10-01,,Ash,North,payment,,{payment},,"]
}

test "an allocation finds a payment that's below it on the same day" {
  tab = open_with(lone_ledger, rows: allocation_above("10000.00"))
  expect shown_list_on(tab, "2026-12-01") == ""
  expect shown_sum(tab) == "$0.00 $0.00 $0.00 $0.00 $0.00 $0.00 $0.00"
  show_entries(tab, "Ash")
  expect shown_amounts(tab, "Credit applied") == ["$10,000.00"]
}

test "an allocation that finds too little credit is listed with what it moved, and saved as it came" {
  tab = open_with(lone_ledger, rows: allocation_above("4000.00"))
  expect shown_list_on(tab, "2026-12-01") == "Ash, +61 days, $6,000.00"
  expect shown_sum(tab) == "$0.00 $0.00 $0.00 $6,000.00 $0.00 $0.00 $6,000.00"
  show_entries(tab, "Ash")
  expect shown_amounts(tab, "Credit applied") == ["$4,000.00 of $10,000.00"]
  tab.click("Save CSV")
  expect tab.downloads()[0].text().contains("Ash,North,allocation,A1,10000.00,,")
}

test "each allocation is listed with its own figures, even if it moved nothing" {
  tab = open_with(lone_ledger, rows: [
    "2026-10-01,,Ash,North,allocation,A1,7.00,,",
    "2026-10-02,,Ash,North,allocation,H,8.00,,",
    "2026-10-02,,Ash,North,allocation,A1,9000.00,,",
    "2026-10-02,,Birch,North,invoice,A1,5.00,2026-11-01,",
    "2026-10-02,,Birch,North,allocation,A1,5.00,,",
    "2026-10-02,,Ash,North,allocation,A1,2000.00,,",
    "2026-10-02,,Ash,North,payment,,20000.00,,",
  ])
  go_to(tab, "2026-10-01")
  show_entries(tab, "Ash")
  expect shown_amounts(tab, "Credit applied") == ["$0.00 of $7.00"]
  go_to(tab, "2026-10-02")
  expect shown_amounts(tab, "Credit applied")
    == ["$1,000.00 of $2,000.00", "$9,000.00", "$0.00 of $8.00", "$0.00 of $7.00"]
}
