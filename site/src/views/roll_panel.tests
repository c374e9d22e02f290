import test_tabs { css, role }
import ../testing/shown { shown_bars }
import ../testing/small_ledger { open_small }

with test_tabs

test "the chart has each band's balance on five dates, and the rates between them" {
  tab = open_small()
  expect shown_bars(tab)
    == [
      "Nov 1 $2.0k $50",
      "Dec 1 $9.0k $2.0k",
      "Dec 31 $4.0k $9.0k $2.0k",
      "Jan 30 $6.0k $4.0k $9.0k $2.0k",
      "Mar 1 $500 $6.7k $3.0k $9.0k $2.0k",
    ].join(" ")
  expect tab.texts(css(".rate.band-to_30")) == ["100%", "100%", "75%"]
}

test "each ribbon says to the cent what it stands for" {
  tab = open_small()
  expect tab.name_of(css(".ribbon.cleared.band-to_30"))
    == "1–30 days: $1,000.25 was paid or credited"
  expect tab.name_of(css(".ribbon.added.band-to_30")) == "1–30 days: $700.00 is on new invoices"
  expect tab.name_of(css(".ribbon.rolled.band-to_90"))
    == "61–90 days: $2,000.00 of $2,000.00 rolled on"
}

test "a phone gets the last two periods" {
  tab = open_small()
  tab.resize(390, 800)
  expect tab.texts(css("#rolls .day")) == ["Dec 31", "Jan 30", "Mar 1"]
}

test "the bars of different bands are drawn to one scale" {
  boxes = open_small().bounding_boxes(css("#rolls .bar"))
  latest = boxes[boxes.size - 5..].map(box => box.height)
  hundreds_of_dollars = latest.map(size => (size / latest[3] * 90.0).round())
  expect hundreds_of_dollars == [5.0, 67.0, 30.0, 90.0, 20.0]
}

test "the keyboard can find out what a ribbon stands for" {
  tab = open_small()
  tab.press_in(css(".regions button:last-child"), "tab")
  expect tab.count(css("#rolls > svg :focus")) == 1
  expect tab.texts(role(:tooltip)) == ["Not yet due: $2,000.00 of $2,000.00 rolled on"]
  tab.press("right")
  tab.press("right")
  expect tab.texts(role(:tooltip)) == ["31–60 days: $50.00 was paid or credited"]
}

test "a bar has its amount to the cent, and Enter on it chooses its band" {
  tab = open_small()
  tab.press_in(css("#rolls [tabindex='0']"), "end")
  expect tab.texts(role(:tooltip)) == ["Over 90 days on Mar 1, 2027: $2,000.00"]
  tab.press("enter")
  expect tab.is_visible("Remove the filter Over 90 days")
  tab.press("enter")
  tab.press("left")
  expect tab.texts(role(:tooltip)) == ["61–90 days on Mar 1, 2027: $9,000.00"]

  // The filter takes marks away, and the arrows still go on from the one with the focus.
  tab.press("enter")
  tab.press("left")
  expect tab.texts(role(:tooltip)) == ["61–90 days on Jan 30, 2027: $2,000.00"]
}
