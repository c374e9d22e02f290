import test_tabs { css }
import ../testing/shown { shown_bars, shown_rows, shown_sum }
import ../testing/small_ledger { open_small }

with test_tabs

test "every customer is listed with their bands, the largest balance first" {
  expect shown_rows(open_small(), "customers") == [
    "Birch | South | – | – | – | $9,000.00 | – | -$250.50 | $8,749.50 | – | 60 days late | +5 days",
    "Cedar | South | – | $6,000.00 | – | – | $2,000.00 | – | $8,000.00 | $2,000.00 | on time | +15 days",
    "Ash | North | $500.10 | – | $2,999.75 | – | – | – | $3,499.85 | – | 10 days late | +34 days",
    "Damson | East | – | $700.00 | – | – | – | – | $700.00 | – | Too new | –",
  ]
}

test "a band and a region each narrow the table" {
  tab = open_small()
  tab.click(css(".tile.band-to_30"))
  expect tab.texts(css("#customers tbody button")) == ["Cedar", "Damson"]
  tab.click(css(".regions .name", text: "South"))
  expect tab.texts(css("#customers tbody button")) == ["Cedar"]
  expect tab.is_visible("Every customer in South with money in “1–30 days” on Mar 1, 2027.")
}

test "a customer who isn't on the call list can be found and chosen" {
  tab = open_small()
  tab.type(css("#customers input"), "bir")
  tab.press("enter")
  tab.click(css("#customers tbody button"))
  expect shown_sum(tab) == "$0.00 $0.00 $0.00 $9,000.00 $0.00 $250.50 $8,749.50"
  expect shown_bars(tab) == "Nov 1 $50 Dec 1 $9.0k Dec 31 $9.0k Jan 30 $9.0k Mar 1 $9.0k"
  expect tab.is_focused(css("#rolls"))
}
