// A broken promise is chased until it's paid or replaced, however many calls go unanswered.
import test_tabs { BrowserTab, css }
import ./testing/ledgers { old_debt_ledger }
import ./testing/shown { shown_holds, shown_list_on }
import ./testing/steps { choose, open_calls, open_with }

with test_tabs

const others = "Cedar, Old debt, $700.00, Birch"

// Ash has hardly slipped and has no old debt, so only their promise lists them. It breaks on
// February 19.
fn open_unanswered(rows: [Text], calls: [Text]) -> BrowserTab {
  tab = open_with(old_debt_ledger.replace("5000.00,2026-11-30", "5000.00,2027-01-01"), rows: rows)
  earlier: List<Text> = [
    "2027-02-02,Ash,2027-02-09,5000.00,2027-02-15,",
    "2027-02-22,Ash,2027-02-24,,,No answer",
  ]
  open_calls(tab, earlier + calls)
  tab
}

test "“No answer” only puts a broken promise on hold, until the date to call again" {
  set_time_limit(120s)
  tab = open_unanswered([], [])
  choose(tab, "Ash")
  ash = "Ash, Broken promise, +2 days, $5,000.00"
  expect shown_list_on(tab, "2027-02-21") == "{ash}, {others}, +51 days, $4,000.00"
  for (day, slip) in [("2027-02-22", 52), ("2027-02-23", 53)] {
    expect shown_list_on(tab, day) == "{others}, +{slip} days, $4,000.00"
    expect shown_holds(tab) == ["Ash until Feb 24, 2027"]
    expect tab.has_text(css(".verdict"), "On hold until Feb 24, 2027.")
  }

  for (day, slip) in [("2027-02-24", 54), ("2027-03-01", 59)] {
    expect shown_list_on(tab, day) == "{ash}, {others}, +{slip} days, $4,000.00"
    expect tab.is_visible("3 calls for $9,700.00.") and shown_holds(tab).is_empty()
  }
}

test "what's left of a broken promise is chased after a part payment" {
  set_time_limit(120s)
  tab = open_unanswered(["2027-02-25,,Ash,North,payment,A1,4500.00,,"], [])
  expect shown_list_on(tab, "2027-03-01")
    == "Ash, Broken promise, +2 days, $500.00, {others}, +59 days, $4,000.00"
}

test "the chase ends once it's all paid, disputed or promised again" {
  set_time_limit(120s)
  (rows, calls): (List<Text>, List<Text>) = each(
    (["2027-02-25,,Ash,North,payment,A1,5000.00,,"], []),
    (["2027-02-25,,Ash,North,dispute,A1,5000.00,,"], []),
    ([], ["2027-02-25,Ash,2027-02-26,5000.00,2027-03-10,"]),
  )
  tab = open_unanswered(rows, calls)
  expect shown_list_on(tab, "2027-03-01") == "{others}, +59 days, $4,000.00"
    and shown_holds(tab).is_empty()
}
