import test_tabs { css, in_row, open_tab, wait }
import ./testing/ledgers { slipping_ledger }
import ./testing/shown { shown_holds, shown_list, shown_notes }
import ./testing/steps { choose, log_call, open_in, open_with }

with test_tabs

test "calls last through a reload, in order, even if the ledger now has the name in capitals" {
  set_time_limit(120s)
  tab = open_with(slipping_ledger)
  choose(tab, "Ash")
  notes: List<Text> = ["One", "Two", "Three", "Four"]
  for note in notes { log_call(tab, note) }
  tab.reload()
  expect shown_holds(tab).is_empty()
  name = each("Ash", "ASH")
  open_in(tab, slipping_ledger.replace("Ash", name))
  expect shown_holds(tab) == ["{name} until Mar 8, 2027"]
  choose(tab, name)
  expect shown_notes(tab) == notes.reversed()

  for note in notes { tab.click(in_row(note, "Remove")) }

  tab.reload()
  open_in(tab, slipping_ledger)
  expect shown_list(tab).starts_with("Ash, +90 days")
}

test "a customer's calls are unseen while they aren't on the books, and then come back" {
  tab = open_with(slipping_ledger)
  choose(tab, "Cedar")
  log_call(tab, "")
  open_in(tab, slipping_ledger.replace("Cedar", "Elm"))
  expect not tab.screen().contains("Cedar")
  open_in(tab, slipping_ledger)
  expect shown_holds(tab) == ["Cedar until Mar 8, 2027"]
}

test "an invented ledger's calls go when it does, and never mix with real ones" {
  set_time_limit(120s)
  name = "Fairlight Studios"
  own_ledger = slipping_ledger.replace("Ash", name)
  tab = open_tab("/")
  choose(tab, name)
  log_call(tab, "Invented")
  expect shown_notes(tab) == ["Invented"]
  open_in(tab, own_ledger)
  choose(tab, name)
  log_call(tab, "Real")
  expect shown_notes(tab) == ["Real"]

  for step in ["Invent another", "Invent another", "Reload"] {
    if step == "Reload" { tab.reload() } else { tab.click(step) }
    tab.type("Search", name)
    choose(tab, name)
    log_call(tab, step)
    expect shown_notes(tab) == [step]
  }

  open_in(tab, own_ledger)
  choose(tab, name)
  expect shown_notes(tab) == ["Real"]
}

test "two tabs that log calls at the same time keep them all" {
  set_time_limit(120s)
  tabs = [open_with(slipping_ledger), open_with(slipping_ledger)]
  for at, tab in tabs {
    choose(tab, "Ash")
    tab.click("Log a call")
    tab.type("Note", "Tab {at}")
  }

  for tab in tabs { tab.click("Log the call") }
  wait(1s)
  for tab in tabs { expect shown_notes(tab) == ["Tab 1", "Tab 0"] }
}

test "the page says so while the browser can't keep a call" {
  set_time_limit(120s)
  tab = open_with(slipping_ledger)
  choose(tab, "Ash")
  tab.set_storage_full(true)
  log_call(tab, "Refused")
  expect tab.has_text(css(".toast"), "This browser couldn't keep")
  wait(1m)
  expect tab.has_text(css("main > .alert"), "This browser couldn't keep")
  log_call(tab, "Refused too")
  expect tab.has_text(css("#account .alert"), "This browser couldn't keep")
  expect shown_notes(tab) == ["Refused too", "Refused"]

  tab.set_storage_full(false)
  log_call(tab, "Taken")
  expect tab.count(css(".alert")) == 0
  tab.reload()
  open_in(tab, slipping_ledger)
  choose(tab, "Ash")
  expect shown_notes(tab) == ["Taken", "Refused too", "Refused"]
}

test "a kept call that can't be read is reported, and doesn't hide the rest" {
  tab = open_with(slipping_ledger)
  saved = `{"order":1,"call":{"recorded":20878,"customer":"Ash","again":20879,"note":""}}`
  tab.store_file("calls/good", saved.bytes)
  tab.store_file("calls/bad", saved.replace("20879", "20878").bytes)
  expect shown_holds(tab) == ["Ash until Mar 2, 2027"]
  expect tab.has_text(css("main > .alert"), "some may be missing")
}
