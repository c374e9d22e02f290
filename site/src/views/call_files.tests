import test_tabs { css }
import ../testing/ledgers { birch_promises, slipping_ledger }
import ../testing/shown { saved_calls, shown_holds, shown_notes }
import ../testing/steps { choose, go_to, log_call, open_calls, open_in, open_with }

with test_tabs

const damson_call = `2027-02-20,Damson,2027-02-27,,,"Said ""soon"", twice"`

test "a file's calls are added once, and saved as far as the chosen date, seen or not" {
  set_time_limit(120s)
  tab = open_with(slipping_ledger)
  open_calls(tab, [birch_promises, damson_call])
  expect tab.is_visible("Added 2 calls.")
  go_to(tab, "2027-01-31")
  open_calls(tab, [birch_promises, damson_call])
  expect tab.is_visible("Added 0 calls, and skipped 2 already there.")
  expect saved_calls(tab).is_empty()

  go_to(tab, "2027-03-01")
  choose(tab, "Birch")
  expect shown_notes(tab) == ["Spoke to accounts"]
    and tab.count(css("#call-history td button")) == 0
  expect not tab.screen().contains("Damson")
  expect saved_calls(tab) == [birch_promises, damson_call]
  go_to(tab, "2027-02-19")
  expect saved_calls(tab) == [birch_promises]
}

test "a file with a call from after today is refused for its line, and adds nothing" {
  tab = open_with(slipping_ledger)
  open_calls(tab, [birch_promises])
  open_calls(tab, ["2027-02-28,Ash,2027-03-07,,,", "2027-03-02,Ash,2027-03-09,,,"])
  expect tab.is_visible("calls.csv wasn't opened: on line 3, the call is recorded after today.")
  expect saved_calls(tab) == [birch_promises]
}

test "a file of calls is refused for a short row of commas, or for not being text" {
  tab = open_with(slipping_ledger)
  open_calls(tab, [",,,"])
  reason = "on line 2, a row has a different number of cells than the header"
  expect tab.is_visible("calls.csv wasn't opened: {reason}.")
  tab.add_file("picture.csv", "text/csv", [0xff, 0xd8])
  tab.type("Open calls", "picture.csv")
  expect tab.is_visible("picture.csv wasn't opened: it isn't UTF-8 text.")
}

test "a day's calls go in the order that they were added, from the form or from a file" {
  set_time_limit(120s)
  tab = open_with(slipping_ledger)
  choose(tab, "Ash")
  log_call(tab, "One")
  open_calls(tab, ["2027-03-01,ASH,2027-03-09,,,Two", "2027-03-01,Ash,2027-03-04,,,Three"])
  open_calls(tab, ["2027-02-28,Ash,2027-03-30,,,Earlier"])
  expect shown_holds(tab) == ["Ash until Mar 4, 2027"]
  log_call(tab, "Four")
  expect shown_notes(tab) == ["Four", "Three", "Two", "One", "Earlier"]
}

test "an invented ledger saves and opens only its own calls" {
  set_time_limit(120s)
  tab = open_with(slipping_ledger)
  open_calls(tab, [birch_promises, damson_call])
  tab.click("Invent another")
  expect saved_calls(tab).is_empty()
  tab.click(css("li:first-child > .call"))
  log_call(tab, "Invented")
  open_calls(tab, ["2027-02-28,Ash,2027-03-07,,,"])
  expect tab.is_visible("Added 1 call. This ledger is invented, so its calls aren't kept.")
  expect saved_calls(tab).size == 2
  open_in(tab, slipping_ledger)
  expect saved_calls(tab) == [birch_promises, damson_call]
}
