import test_tabs { css, wait }
import ../small_ledger { day_zero, open_small, shown_sum }

with test_tabs

test "the handle rebuilds the bands, without a payment that was made but not yet recorded" {
  tab = open_small()
  tab.type("Date handle", "{day_zero + 180}")
  expect tab.is_visible("Tue, Feb 9, 2027") and tab.value("Date") == "2027-02-09"
  expect shown_sum(tab) == "$7,200.10 $4,000.00 $9,000.00 $2,000.00 $0.00 $0.00 $22,200.10"
}

test "the timeline stacks the bands up to the handle, and no further" {
  tab = open_small()
  tab.type("Date handle", "{day_zero + 180}")
  expect tab.is_visible("Peak $22.2k")
  points = tab.attribute(css("polygon.band-to_60"), "points") else ""
  expect points.ends_with(" 90.00,50.5 90.00,100")
}

test "the week buttons stop at the ends of the ledger" {
  tab = open_small()
  expect tab.is_disabled("A week later")
  tab.click("A week earlier")
  expect tab.value("Date") == "2027-02-22"
  tab.type("Date", "2026-08-15")
  tab.click("A week earlier")
  expect tab.value("Date") == "2026-08-13" and tab.is_disabled("A week earlier")
  tab.click("A week later")
  expect tab.value("Date") == "2026-08-20"
}

test "a year outside the ledger waits for Enter, and a blank date is put back" {
  tab = open_small()
  tab.type("Date", "1999-03-01")
  expect tab.is_visible("Mon, Mar 1, 2027")
  tab.press("enter")
  expect tab.is_visible("Thu, Aug 13, 2026") and tab.value("Date") == "2026-08-13"
  tab.type("Date", "")
  tab.focus("Play")
  expect tab.value("Date") == "2026-08-13"
}

test "playing starts over from the end, gives way to the handle, and stops at the end" {
  tab = open_small()
  tab.click("Play")
  wait(1050ms)
  expect tab.value("Date") == "2026-08-23" and tab.is_visible("Pause")
  tab.type("Date handle", "{day_zero + 195}")
  wait(1s)
  expect tab.value("Date") == "2027-02-24"
  tab.click("Play")
  wait(2s)
  expect tab.value("Date") == "2027-03-01" and tab.is_visible("Play")
}

test "the handle follows the pointer" {
  tab = open_small()
  box = tab.bounding_box("Date handle")
  tab.point_at("Date handle", box.width - 16.0, 40.0)
  tab.pointer_down()
  tab.point_at("Date handle", box.width / 2.0, 40.0)
  tab.pointer_up()
  expect tab.value("Date") == "2026-11-21"
}

test "a longer ledger puts the handle at its own end" {
  tab = open_small()
  tab.click("Play")
  tab.click("Invent another")
  wait(1s)
  expect tab.value("Date handle") == "{day_zero + 200}"
}
