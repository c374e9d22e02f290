import test_tabs { css, role }
import ../testing/small_ledger { open_small }

with test_tabs

test "a chosen call shows each payment and overdue invoice against the usual delay" {
  tab = open_small()
  tab.click(css(".call strong", text: "Ash"))
  expect tab.count(css(".evidence circle")) == 7
  expect tab.texts(css(".evidence .late")) == ["0d", "20d", "40d", "60d"]

  // The frame runs from day 25 to day 205, and from 60 days late down to 4 days early.
  unpaid = css(".evidence circle.open")
  expect tab.attribute(unpaid, "data-tip") == "A1: $2,999.75 unpaid, 50 days late"
  expect tab.attribute(unpaid, "cx") == "69.4%" and tab.attribute(unpaid, "cy") == "15.6%"
  expect tab.attribute(css(`.evidence circle[cy="50.0%"]`), "data-tip")
    == "A1: $1,000.25 paid, 28 days late"
  expect tab.attribute(css(".evidence line.norm"), "y1") == "78.125%"
}

test "a disputed invoice is marked" {
  tab = open_small()
  tab.click(css(".call strong", text: "Cedar"))
  expect tab.attribute(css(".evidence circle.disputed"), "data-tip")
    == "C1: $2,000.00 unpaid, 100 days late"
}

test "the keyboard can find out which invoice a dot is, and how late it was paid" {
  tab = open_small()
  tab.press_in(css("li:first-child > .call"), "enter")
  tab.press("tab")
  expect tab.count(css(".evidence svg :focus")) == 1
  expect tab.texts(role(:tooltip)) == ["H0: $10.00 paid, 10 days late"]
}
