// The day that a ledger opens on.
import test_tabs { BrowserTab, open_tab, wait }
import ./testing/ledgers { ledger_heading, old_debt_ledger, with_rows }
import ./testing/shown {
  saved_calls, shown_holds, shown_list, shown_list_on, shown_sum, shown_too_new,
}
import ./testing/steps { choose, log_call, open_file, open_with }

with test_tabs

// It leaves the date where the ledger opens.
fn open_ending_on(tab: BrowserTab, day: Str) {
  last = "2027-{day},,Birch,North,invoice,B2,10.00,2027-03-17,"
  open_file(tab, "{day}.csv", with_rows(old_debt_ledger, [last]))
}

test "a ledger opens on today if it ended 1 to 14 days ago, and otherwise where it ends" {
  tab = open_tab("/")
  for (ends, opens) in [
    ("02-14", "02-14"), ("02-15", "03-01"), ("03-05", "03-05"), ("02-28", "03-01"),
    ("03-02", "03-02"), ("03-01", "03-01"),
  ] {
    open_ending_on(tab, ends)
    expect tab.value("Date") == "2027-{opens}"
  }
}

test "an old ledger opens at its last entry, and can be followed from there to today" {
  tab = open_tab("/")
  open_file(tab, "ash.csv", with_rows(ledger_heading, [
    "2026-01-05,,Ash Ltd,North,invoice,A1,1200.00,2026-02-04,",
    "2026-02-16,2026-02-13,Ash Ltd,North,payment,A1,700.00,,Part payment",
  ]))
  expect tab.value("Date") == "2026-02-16" and shown_too_new(tab) == ["Ash Ltd"]
  expect shown_sum(tab) == "$0.00 $500.00 $0.00 $0.00 $0.00 $0.00 $500.00"
  tab.type("Date", "2026-02-15")
  expect shown_sum(tab) == "$0.00 $1,200.00 $0.00 $0.00 $0.00 $0.00 $1,200.00"
  expect shown_list_on(tab, "2027-03-01") == "Ash Ltd, Old debt, $500.00"
  expect shown_sum(tab) == "$0.00 $0.00 $0.00 $0.00 $500.00 $0.00 $500.00"
}

test "a tab that was left open overnight opens a ledger on the new day" {
  tab = open_tab("/")
  wait(24h)
  (ends, opens) = each(("03-01", "03-02"), ("02-15", "02-15"))
  open_ending_on(tab, ends)
  expect tab.value("Date") == "2027-{opens}"
}

test "today's call shows, and is saved, when a recent ledger is opened again" {
  set_time_limit(120s)
  tab = open_tab("/")
  open_ending_on(tab, "02-15")
  choose(tab, "Ash")
  tab.click("Log a call")
  tab.click("Log the call")
  tab.reload()
  open_ending_on(tab, "02-15")
  expect shown_list(tab) == "Cedar, Old debt, $700.00, Birch, +59 days, $4,000.00"
  expect shown_holds(tab) == ["Ash until Mar 8, 2027"]
  expect saved_calls(tab) == ["2027-03-01,Ash,2027-03-08,,,"]
}

test "today's call isn't saved from an old ledger until the date is moved to today" {
  set_time_limit(120s)
  tab = open_with(old_debt_ledger)
  choose(tab, "Ash")
  log_call(tab, "")
  tab.reload()
  open_file(tab, "ledger.csv", old_debt_ledger)
  expect tab.value("Date") == "2027-02-01" and saved_calls(tab).is_empty()
  tab.type("Date", "2027-03-01")
  expect saved_calls(tab) == ["2027-03-01,Ash,2027-03-08,,,"]
}
