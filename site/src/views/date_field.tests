// Dates that are typed a key at a time, so that the field passes through others on the way.
import test_tabs { BrowserTab, css, open_tab }
import time { Date }

with test_tabs

fn type_keys(tab: BrowserTab, keys: Str) {
  tab.point_at("Date", 16.0, tab.bounding_box("Date").height / 2.0)  // This is the month.
  tab.pointer_down()
  tab.pointer_up()
  for key in keys.chars { tab.press("{key}") }
}

fn finish(tab: BrowserTab, is_entered: Bool) {
  if is_entered { tab.press("enter") } else { tab.click(css("h1")) }
}

// The day of the books, and what's in the field.
fn shown(tab: BrowserTab) -> (Text, Text) {
  day = tab.value("Date handle").to_int() else panic("it's a day")
  ("{Date.from_day_number(day)}", tab.value("Date"))
}

test "only the date that was ended with counts" {
  set_time_limit(240s)
  (keys, is_entered, day) = each(
    ("12/31/26", true, "2025-09-02"),
    ("01/20/26", true, "2025-09-02"),
    ("01/15/2028", false, "2027-03-01"),
    ("02/29/2027", true, "2027-03-01"),
    ("12/31/2026", true, "2026-12-31"),
  )
  tab = open_tab("/")
  type_keys(tab, keys)
  finish(tab, is_entered)
  expect shown(tab) == (day, day)
}
