// Old debts that the average hides.
import test_tabs { BrowserTab, css, open_tab }
import ./promising_ledger { choose, go_to, open_calls, open_in }

with test_tabs

// Ash skipped A1 and paid A2 on time, Birch has slipped, and Cedar is too new to rank.
const ledger = """
  recorded,dated,customer,region,kind,invoice,amount,due,note
  2026-01-05,,Ash,North,invoice,H,500.00,2026-02-04,
  2026-02-04,,Ash,North,payment,H,100.00,,
  2026-02-04,,Ash,North,payment,H,100.00,,
  2026-02-04,,Ash,North,payment,H,100.00,,
  2026-02-04,,Ash,North,payment,H,100.00,,
  2026-02-04,,Ash,North,payment,H,100.00,,
  2026-01-05,,Birch,North,invoice,H,500.00,2026-02-04,
  2026-02-04,,Birch,North,payment,H,100.00,,
  2026-02-04,,Birch,North,payment,H,100.00,,
  2026-02-04,,Birch,North,payment,H,100.00,,
  2026-02-04,,Birch,North,payment,H,100.00,,
  2026-02-04,,Birch,North,payment,H,100.00,,
  2026-10-31,,Ash,North,invoice,A1,5000.00,2026-11-30,
  2027-01-02,,Ash,North,invoice,A2,100000.00,2027-02-01,
  2027-02-01,,Ash,North,payment,A2,100000.00,,
  2026-12-02,,Birch,North,invoice,B1,4000.00,2027-01-01,
  2026-10-02,,Cedar,North,invoice,C1,700.00,2026-11-01,
  """

const ash_owes_more = "2027-01-27,,Ash,North,invoice,A3,2000.00,2027-02-26,"

fn open_with(rows: [Text], text: Str = ledger) -> BrowserTab {
  tab = open_tab("/")
  open_in(tab, "{text}\n{rows.join("\n")}")
  tab
}

fn shown_old_debt(tab: BrowserTab) -> List<Text> { tab.texts(css(".verdict strong")) }

test "the panel gives what's over 90 days overdue, less credits and what's promised" {
  set_time_limit(120s)
  tab = open_with([ash_owes_more, "2027-02-10,,Ash,North,payment,,1000.00,,"])
  choose(tab, "Ash")
  expect shown_old_debt(tab) == ["$4,000.00 of old debt"]
  open_calls(tab, ["2027-02-22,Ash,2027-02-23,3999.99,2027-03-10,"])
  expect tab.has_text(css(".verdict"), ". They have $0.01 of old debt, over 90 days overdue.")
  go_to(tab, "02-28")
  expect shown_old_debt(tab).is_empty()
  choose(tab, "Cedar")
  expect shown_old_debt(tab) == ["$700.00 of old debt"]
}
