// README.md's example, with the ledger that's printed there.
import test_tabs { open_tab, wait }
import time
import ./testing/shown { saved_calls, shown_holds, shown_list, shown_sum, shown_too_new }
import ./testing/steps { choose, log_call, open_file }

with test_tabs

const readme: Str = embed "../../README.md"

fn example() -> Str {
  rest = readme.cut_text("```csv\n").1 else panic("README.md has a ledger")
  rest.cut_text("```").0
}

fn in_days(days: Int) -> Text { "{time.date(Clock.now() + 24h * days)}" }

test "the example shows its figures, on whatever day it's tried" {
  set_time_limit(120s)
  tab = open_tab("/")
  wait(24h * each(0, 1000))
  open_file(tab, "example.csv", example())
  expect tab.value("Date") == "2026-06-01"
  expect shown_sum(tab) == "$0.00 $300.00 $1,200.00 $0.00 $800.00 $50.00 $2,250.00"
  expect shown_list(tab) == "Birch, Old debt, $600.00, Ash, +31 days, $1,200.00"
  expect tab.is_visible("2 calls for $1,800.00.") and shown_too_new(tab) == ["Cedar"]
  expect tab.is_visible("North · usually on time")

  choose(tab, "Ash")
  log_call(tab, "", amount: "1200.00", by: in_days(1))
  expect tab.value("Date") == in_days(0)
  expect shown_holds(tab).map(it => it.starts_with("Ash until")) == [true]
  expect shown_list(tab) == "Birch, Old debt, $600.00, Cedar, Old debt, $250.00"
  expect tab.is_visible("2 calls for $850.00.")
  expect saved_calls(tab) == ["{in_days(0)},Ash,{in_days(7)},1200.00,{in_days(1)},"]
  tab.click("Remove")
  expect saved_calls(tab).is_empty()
}
