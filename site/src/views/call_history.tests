import test_tabs { css, in_row }
import ../testing/ledgers { slipping_ledger }
import ../testing/shown { shown_notes, shown_promises }
import ../testing/steps { choose, log_call, open_calls, open_with }

with test_tabs

test "calls are listed newest first, and removing a promise brings back the one that it replaced" {
  set_time_limit(120s)
  tab = open_with(slipping_ledger)
  choose(tab, "Ash")
  log_call(tab, "First", amount: "100", by: "2027-03-05")
  log_call(tab, "Second")
  log_call(tab, "Third", amount: "200", by: "2027-03-05")
  expect shown_notes(tab) == ["Third", "Second", "First"]
  expect shown_promises(tab) == ["Waiting $0.00 of $200.00", "Replaced $0.00 of $100.00"]
  tab.click(in_row("Third", "Remove"))
  expect shown_promises(tab) == ["Waiting $0.00 of $100.00"]
  choose(tab, "Birch")
  expect shown_notes(tab).is_empty()
}

test "a customer's many calls are shown a page at a time" {
  tab = open_with(slipping_ledger)
  open_calls(tab, List.filled_by(30, at => "2027-02-01,Ash,2027-02-02,,,No. {at + 1}"))
  choose(tab, "Ash")
  expect shown_notes(tab).size == 25 and shown_notes(tab)[0] == "No. 30"
  tab.click(css("#call-history button", text: "2"))
  expect shown_notes(tab) == ["No. 5", "No. 4", "No. 3", "No. 2", "No. 1"]
}
