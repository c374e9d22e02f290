// The page as a whole.
import test_tabs { css, open_tab }
import ./testing/shown { shown_sum }
import ./testing/small_ledger { open_ledger, open_small, small_entries }
import ./testing/steps { choose, go_to }

with test_tabs

test "a ledger can be a single credit, on a single day" {
  tab = open_ledger(small_entries().filter(entry => entry.invoice.is_empty()))
  tab.click("Play")
  choose(tab, "Birch")
  expect shown_sum(tab) == "$0.00 $0.00 $0.00 $0.00 $0.00 $250.50 -$250.50"
  expect tab.is_visible("No invoices are open.") and tab.is_visible("Play")
}

test "the page fits a phone, a tablet and a laptop" {
  tab = open_tab("/")
  tab.click(css("li:first-child > .call"))
  for width in [360, 768, 1100, 1280] {
    tab.resize(width, 800)
    expect not tab.overflows_horizontally(css("html"))
  }
}

test "the keyboard reaches all that has a tooltip, and each chart is one stop for Tab" {
  set_time_limit(120s)
  tab = open_small()
  tab.click(css(".call strong", text: "Cedar"))
  expect tab.count(css("[data-tip]:not(button, [tabindex])")) == 0
  for chart in ["#rolls > svg", ".evidence .habit > svg", "#account .habit > svg"] {
    marks = tab.count(css("{chart} [data-tip]"))
    var reached = Set<List<Text?>>()
    tab.focus(css("{chart} [tabindex='0']"))
    for _ in 0..marks {
      _ = reached.add(
        ["data-tip", "d", "x"].map(name => tab.attribute(css("{chart} :focus"), name))
      )
      tab.press("right")
    }

    expect reached.size == marks
  }

  // Each was left at its last mark, and has fewer on this date.
  go_to(tab, "2026-11-01")
  expect tab.count(css("svg [tabindex='0']")) == 2
}

test "clicking and typing at random breaks nothing" {
  set_time_limit(120s)
  open_tab("/").run_random_steps(60)
}
