// `type_keys` presses a person's keys, so that the field passes through other dates on the way.
// `tab.type` gives it just the whole date.
import random
import test_tabs { BrowserTab, css, open_tab }
import time { Date }
import ../testing/small_ledger { open_small }

with test_tabs

fn type_keys(tab: BrowserTab, keys: Str) {
  tab.point_at("Date", 16.0, tab.bounding_box("Date").height / 2.0)  // This is the month.
  tab.pointer_down()
  tab.pointer_up()
  for key in keys.chars { tab.press("{key}") }
}

fn finish(tab: BrowserTab, is_entered: Bool) {
  if is_entered { tab.press("enter") } else { tab.click(css("h1")) }
}

// The day of the books, and what's in the field.
fn shown(tab: BrowserTab) -> (Text, Text) {
  day = tab.value("Date handle").to_int() else panic("it's a day")
  ("{Date.from_day_number(day)}", tab.value("Date"))
}

test "only the date that was ended with counts" {
  set_time_limit(240s)
  (keys, is_entered, day) = each(
    ("12/31/26", true, "2025-09-02"),
    ("01/20/26", true, "2025-09-02"),
    ("01/15/2028", false, "2027-03-01"),
    ("02/29/2027", true, "2027-03-01"),
    ("12/31/2026", true, "2026-12-31"),
  )
  tab = open_tab("/")
  type_keys(tab, keys)
  finish(tab, is_entered)
  expect shown(tab) == (day, day)
}

// The small ledger runs from August 13, 2026 to March 1, 2027. `ended` is blank if it's no date.
fn day_after(before: Str, ended: Str, is_entered: Bool) -> Text {
  if ended == "" { return before }
  nearest = if ended.size > 10 { "2027-03-01" } else { min(max(ended, "2026-08-13"), "2027-03-01") }
  if is_entered or nearest == ended { nearest } else { before }
}

test "whatever the field passes through, the books go by what it ends with and the day before" {
  set_time_limit(240s)
  months: List<Str> = ["01", "02", "09", "12"]
  days: List<Str> = ["", "0", "15", "30"]
  years: List<Str> = ["", "0", "26", "2026", "2027", "2028", "20266"]
  var rng = random.new(each(1, 2))
  tab = open_small()
  for _ in 0..20 {
    before = shown(tab).0
    type_keys(tab, [months, days, years].map(it => it[rng.below(it.size)]).join(""))
    (showing, ended) = shown(tab)
    is_entered = rng.chance(0.5)
    finish(tab, is_entered)
    day = day_after(before, ended, is_entered)
    expect shown(tab) == (day, day)

    // Leaving comes in the middle of a click, which has to act on the books that were showing.
    expect is_entered or day == showing
  }
}

test "a year of five digits is past the ledger's end" {
  set_time_limit(120s)
  tab = open_small()
  tab.click("A week earlier")
  type_keys(tab, "123120266")
  tab.press("enter")
  expect shown(tab) == ("2027-03-01", "2027-03-01")
}

test "a dropped date goes back to the day before the typing, however that was chosen" {
  set_time_limit(240s)
  tab = open_small()
  match each("button", "leaving", "Enter") {
    "button" => tab.click("A week earlier")
    how => {
      type_keys(tab, "0222")
      finish(tab, how == "Enter")
    }
  }

  type_keys(tab, "01152028")
  tab.click(css("h1"))
  expect shown(tab) == ("2027-02-22", "2027-02-22")
}

test "a good date that's typed over, without Enter or leaving, counts for nothing" {
  set_time_limit(120s)
  tab = open_small()
  tab.type("Date", "2027-02-22")
  type_keys(tab, "01152028")
  tab.click(css("h1"))
  expect shown(tab) == ("2027-03-01", "2027-03-01")
}

test "a year outside the ledger waits for Enter, and a blank date is put back" {
  tab = open_small()
  tab.type("Date", "1999-03-01")
  expect tab.is_visible("Mon, Mar 1, 2027")
  tab.press("enter")
  expect tab.is_visible("Thu, Aug 13, 2026") and tab.value("Date") == "2026-08-13"
  tab.type("Date", "")
  tab.focus("Play")
  expect tab.value("Date") == "2026-08-13"
}

test "a click after a mistyped year acts on the books that were showing" {
  tab = open_small()
  tab.type("Date", "1999-03-01")
  tab.click("Save CSV")
  expect tab.downloads()[0].text().lines().size == 1 + 39
}

test "leaving the date field never moves the books, and it then has their date" {
  tab = open_small()
  for typed in ["", "0202-02-09", "2026-08-12", "2027-02-09", "2027-03-02", "9999-12-31"] {
    tab.type("Date", "2027-02-09")
    tab.type("Date", typed)
    shown = tab.value("Date handle").to_int() else panic("it's a day")
    tab.focus("Play")
    expect tab.value("Date handle") == "{shown}"
    expect tab.value("Date") == "{Date.from_day_number(shown)}"
  }
}

// A test can't work the field's calendar, so this picks day 20 as that would, with no keys.
test "typing falls back to a day that was just picked, and not to one that was typed on the way" {
  var draft = Draft { ..Draft(10), text: "1970-01-21" }
  expect draft.day_to_show(0, 99) == 20
  draft.note_key(20)
  draft.note_key(30)
  draft.text = each("", "1971-01-01")
  expect draft.day_to_show(0, 99) == 20
}
