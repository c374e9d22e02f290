import test_tabs { css, open_tab }
import ../rules/ledger_file
import ../testing/shown { shown_bars, shown_sum }
import ../testing/small_ledger { open_small, small_entries }
import ../testing/steps { choose, choose_file, go_to }

with test_tabs

fn region(name: Str) -> Text { css(".regions .name", text: name) }

test "each region shows what it owes, and how that's shared among the bands" {
  tab = open_small()
  expect tab.texts(css(".regions :is(.name, strong)")).join(" ")
    == "East $700 North $3.5k South $16.7k"
  style = tab.attribute(css(".regions button:last-child .band-to_90"), "style") else ""
  expect style.contains("52.94")
  expect tab.attribute(css(".regions button:nth-child(2)"), "data-tip")
    == "$3,499.85 owed, with $2,999.75 overdue"
}

test "a region filters the chart, the bands and the timeline, until it's clicked again" {
  tab = open_small()
  before = tab.screen()
  tab.click(region("North"))
  expect shown_bars(tab) == "Nov 1 Dec 1 Dec 31 $4.0k Jan 30 $4.0k Mar 1 $500 $3.0k"
  expect shown_sum(tab) == "$500.10 $0.00 $2,999.75 $0.00 $0.00 $0.00 $3,499.85"
  expect tab.is_visible("Owed in North") and tab.is_visible("Peak $4.5k")
  tab.click(region("North"))
  expect tab.screen() == before
}

test "a band filters the chart, from its tile or its lane, and leaves the sum whole" {
  tab = open_small()
  before = shown_sum(tab)
  tab.click(css(each(".tile.band-to_90", ".lane.band-to_90")))
  expect shown_bars(tab)
    == "Nov 1 $2.0k Dec 1 $9.0k $2.0k Dec 31 $9.0k $2.0k Jan 30 $9.0k $2.0k Mar 1 $9.0k $2.0k"
  expect shown_sum(tab) == before
  expect tab.count(css(".rate")) == 1 and tab.texts(css(".rate.band-to_90")) == ["100%"]
}

test "filters combine, can match nothing, and come off one at a time or together" {
  tab = open_small()
  before = shown_bars(tab)
  tab.click(css(".tile.band-over_90"))
  tab.click(region("East"))
  expect tab.is_visible("Nothing was open here on any of the chart's dates.")
  tab.click("Remove the filter Over 90 days")
  expect shown_bars(tab) == "Nov 1 Dec 1 Dec 31 Jan 30 Mar 1 $700"
  tab.click("Show all")
  expect shown_bars(tab) == before
}

test "a filter lasts through a change of date, but not of ledger" {
  tab = open_small()
  tab.click(region("East"))
  go_to(tab, "2027-01-01")
  expect tab.texts(css(".total :is(.name, strong)")) == ["Owed in East", "$0.00"]
  tab.click("Invent another")
  expect tab.is_visible("Total owed")
}

test "a filter doesn't last into another file of the same name" {
  tab = open_small()
  tab.click(region("East"))
  choose_file(
    tab,
    "small.csv",
    ledger_file.write(small_entries().filter(it => it.customer == "Ash")).bytes,
  )
  expect tab.texts(css(".total :is(.name, strong)")) == ["Total owed", "$3,499.85"]
}

test "a file opens to the same page, whatever was chosen or searched for before" {
  set_time_limit(120s)
  name = each("small.csv", "other.csv")
  file = ledger_file.write(small_entries())
  fresh = open_tab("/")
  choose_file(fresh, name, file.bytes)

  used = open_small()
  go_to(used, "2027-02-20")
  used.click(css(".tile.band-to_30"))
  used.click(region("South"))
  choose(used, "Cedar")
  used.type(css("#customers input"), "bir")
  used.press("enter")
  choose_file(used, name, file.bytes)
  expect used.texts(css("main")) == fresh.texts(css("main"))
}
