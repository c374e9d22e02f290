// The day that a ledger opens on.
import test_tabs { BrowserTab, open_tab, wait }
import ./testing/ledgers { old_debt_ledger, with_rows }
import ./testing/shown { saved_calls, shown_holds, shown_list }
import ./testing/steps { choose, open_file }

with test_tabs

// It leaves the date where the ledger opens.
fn open_ending_on(tab: BrowserTab, day: Str) {
  last = "2027-{day},,Birch,North,invoice,B2,10.00,2027-03-17,"
  open_file(tab, "{day}.csv", with_rows(old_debt_ledger, [last]))
}

test "a ledger opens on today if it ended 1 to 14 days ago, and otherwise where it ends" {
  tab = open_tab("/")
  for (ends, opens) in [
    ("02-14", "02-14"), ("02-15", "03-01"), ("03-05", "03-05"), ("02-28", "03-01"),
    ("03-02", "03-02"), ("03-01", "03-01"),
  ] {
    open_ending_on(tab, ends)
    expect tab.value("Date") == "2027-{opens}"
  }
}

test "a tab that was left open overnight opens a ledger on the new day" {
  tab = open_tab("/")
  wait(24h)
  (ends, opens) = each(("03-01", "03-02"), ("02-15", "02-15"))
  open_ending_on(tab, ends)
  expect tab.value("Date") == "2027-{opens}"
}

test "today's call shows, and is saved, when a recent ledger is opened again" {
  set_time_limit(120s)
  tab = open_tab("/")
  open_ending_on(tab, "02-15")
  choose(tab, "Ash")
  tab.click("Log a call")
  tab.click("Log the call")
  tab.reload()
  open_ending_on(tab, "02-15")
  expect shown_list(tab) == "Cedar, Old debt, $700.00, Birch, +59 days, $4,000.00"
  expect shown_holds(tab) == ["Ash until Mar 8, 2027"]
  expect saved_calls(tab) == ["2027-03-01,Ash,2027-03-08,,,"]
}
