// What's chased once a dispute has ended, in part or in full.
import test_tabs { css }
import ../testing/ledgers { lone_ledger }
import ../testing/shown { shown_amounts, shown_list_on, shown_sum }
import ../testing/steps { choose, go_to, open_file, open_with, show_entries }

with test_tabs

const partly_resolved: List<Text> = [
  "2026-09-10,,Ash,North,dispute,A1,10000.00,,",
  "2026-11-01,,Ash,North,resolution,A1,1000.00,,",
]

test "resolving $1,000 of $10,000 has only that chased, even once it's saved and opened again" {
  set_time_limit(120s)
  tab = open_with(lone_ledger, rows: partly_resolved)
  if each(false, true) {
    go_to(tab, "2027-01-20")
    tab.click("Save CSV")
    open_file(tab, "saved.csv", tab.downloads()[0].text())
  }

  expect shown_list_on(tab, "2026-12-01") == ""
  expect shown_sum(tab) == "$0.00 $0.00 $0.00 $10,000.00 $0.00 $0.00 $10,000.00"
  expect tab.is_visible("$9,000.00 is disputed")
  choose(tab, "Ash")
  expect tab.has_text(css(".verdict"), "has slipped by 3 days. No call")
  expect shown_list_on(tab, "2027-01-20") == "Ash, +8 days, $1,000.00"
}

test "each part of a dispute has its own clock, and a resolution keeps the file's amount" {
  set_time_limit(120s)
  (amount, listed, saved) = each(
    ("", "–", "0.00"),
    ("0.00", "–", "0.00"),
    ("9000.00", "$9,000.00", "9000.00"),
    ("20000.00", "$20,000.00", "20000.00"),
  )
  tab = open_with(
    lone_ledger,
    rows: partly_resolved + ["2026-12-01,,Ash,North,resolution,A1,{amount},,"],
  )
  expect shown_list_on(tab, "2026-12-11") == "Ash, New this week, +13 days, $10,000.00"
  expect tab.is_visible("$0.00 is disputed")
  show_entries(tab, "Ash")
  expect shown_amounts(tab, "Dispute ended") == [listed, "$1,000.00"]
  tab.click("Save CSV")
  expect tab.downloads()[0].text().contains("2026-12-01,Ash,North,resolution,A1,{saved},,")
}
