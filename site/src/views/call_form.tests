import test_tabs { css, role, wait }
import ../testing/ledgers { slipping_ledger }
import ../testing/shown { shown_notes, shown_promises, shown_rows }
import ../testing/steps { choose, go_to, log_call, open_with }

with test_tabs

test "a call is recorded today, whatever the date, and the next is in a week" {
  tab = open_with(slipping_ledger)
  go_to(tab, "2027-02-10")
  choose(tab, "Ash")
  log_call(tab, "Left a message")
  expect tab.value("Date") == "2027-03-01" and tab.count(css("dialog")) == 0
  expect shown_rows(tab, "call-history")
    == ["Mar 1, 2027 | Left a message | – | Mar 8, 2027 | Remove"]
  go_to(tab, "2027-02-28")
  expect tab.is_visible("None had been logged by Feb 28, 2027.")
}

test "the form says what's wrong, keeps what was typed, and logs nothing" {
  set_time_limit(120s)
  tab = open_with(slipping_ledger)
  choose(tab, "Ash")
  tab.click("Log a call")
  tab.type("Note", "Spoke to Jo")
  range = "the amount has to be above zero, and no more than $100 billion."
  cents = "the amount has to be in dollars and whole cents, such as 2500.00."
  (pay_by, call_again) = (
    "“Pay by” has to be 0 to 60 days after the call.",
    "“Call again” has to be 1 to 60 days after the call.",
  )
  cases: List<(Str, Str, Str, Str, Str)> = [
    ("2027-03-08", "2500.00", "", "Pay by", "a promised amount needs a “Pay by” date."),
    ("2027-03-08", "", "2027-03-10", "Promised amount", "a “Pay by” date needs a promised amount."),
    ("2027-03-08", "0", "2027-03-10", "Promised amount", range),
    ("2027-03-08", "-5", "2027-03-10", "Promised amount", range),
    ("2027-03-08", "1.005", "2027-03-10", "Promised amount", cents),
    ("2027-03-08", "2500.00", "2027-02-28", "Pay by", pay_by),
    ("2027-03-08", "2500.00", "2027-05-01", "Pay by", pay_by),
    ("2027-03-01", "", "", "Call again", call_again),
    ("2027-05-01", "", "", "Call again", call_again),
    ("", "", "", "Call again", call_again),
  ]
  labels: List<Str> = ["Call again", "Promised amount", "Pay by"]
  for (again, amount, by, at_fault, reason) in cases {
    for at, typed in [again, amount, by] { tab.type(labels[at], typed) }
    tab.click("Log the call")
    expect tab.texts(css("dialog [role=alert]")) == ["It wasn't logged: {reason}"]
      and tab.is_focused(at_fault)
    expect labels.map(label => tab.value(label)) == [again, amount, by]
  }

  for at, typed in ["2027-03-02", "2500.00", "2027-04-30"] { tab.type(labels[at], typed) }
  tab.click("Log the call")
  expect shown_notes(tab) == ["Spoke to Jo"]
  expect shown_promises(tab) == ["Waiting $0.00 of $2,500.00"]
  expect tab.is_visible("Pay by Apr 30, 2027") and tab.is_visible("Mar 2, 2027")
}

test "a page that was left open overnight records the new day, and keeps yesterday's calls" {
  set_time_limit(120s)
  tab = open_with(slipping_ledger)
  choose(tab, "Ash")
  log_call(tab, "Monday")
  wait(24h)
  tab.click("Remove")
  log_call(tab, "Tuesday")
  expect shown_rows(tab, "call-history") == [
    "Mar 2, 2027 | Tuesday | – | Mar 9, 2027 | Remove",
    "Mar 1, 2027 | Monday | – | Mar 8, 2027 | ",
  ]
}

test "a call can be logged and removed by keyboard" {
  tab = open_with(slipping_ledger)
  choose(tab, "Ash")
  tab.press_in("Log a call", "enter")
  expect tab.is_focused("Note")
  tab.press("escape")
  expect tab.is_focused("Log a call") and shown_notes(tab).is_empty()
  tab.press("enter")
  tab.type("Note", "Left a message")
  tab.press("tab")
  tab.press("enter")
  expect tab.is_focused("Log a call") and shown_notes(tab) == ["Left a message"]
  tab.press_in(role(:button, "Remove"), "enter")
  expect tab.is_focused(css("#call-history")) and shown_notes(tab).is_empty()
}
