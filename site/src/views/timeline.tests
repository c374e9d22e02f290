import test_tabs { BrowserTab, css, open_tab, wait }
import ../rules/examples { entry }
import ../testing/ledgers { ledger_heading }
import ../testing/shown { shown_sum }
import ../testing/small_ledger { day_zero, open_ledger, open_small }
import ../testing/steps { choose, choose_file, go_to }

with test_tabs

test "the handle rebuilds the bands, without a payment that was made but not yet recorded" {
  tab = open_small()
  tab.type("Date handle", "{day_zero + 180}")
  expect tab.is_visible("Tue, Feb 9, 2027") and tab.value("Date") == "2027-02-09"
  expect shown_sum(tab) == "$7,200.10 $4,000.00 $9,000.00 $2,000.00 $0.00 $0.00 $22,200.10"
}

test "the timeline stacks the bands up to the handle, and no further" {
  tab = open_small()
  tab.type("Date handle", "{day_zero + 180}")
  expect tab.is_visible("Peak $22.2k")
  points = tab.attribute(css("polygon.band-to_60"), "points") else ""
  expect points.ends_with(" 90.00,50.5 90.00,100")
}

test "the week buttons stop at the ends of the ledger" {
  tab = open_small()
  expect tab.is_disabled("A week later")
  tab.click("A week earlier")
  expect tab.value("Date") == "2027-02-22"
  go_to(tab, "2026-08-15")
  tab.click("A week earlier")
  expect tab.value("Date") == "2026-08-13" and tab.is_disabled("A week earlier")
  tab.click("A week later")
  expect tab.value("Date") == "2026-08-20"
}

test "playing starts over from the end, gives way to the handle, and stops at the end" {
  tab = open_small()
  tab.click("Play")
  wait(1050ms)
  expect tab.value("Date") == "2026-08-23" and tab.is_visible("Pause")
  tab.type("Date handle", "{day_zero + 195}")
  wait(1s)
  expect tab.value("Date") == "2027-02-24"
  tab.click("Play")
  wait(2s)
  expect tab.value("Date") == "2027-03-01" and tab.is_visible("Play")
}

test "the handle follows the pointer" {
  tab = open_small()
  box = tab.bounding_box("Date handle")
  tab.point_at("Date handle", box.width - 16.0, 40.0)
  tab.pointer_down()
  tab.point_at("Date handle", box.width / 2.0, 40.0)
  tab.pointer_up()
  expect tab.value("Date") == "2026-11-21"
}

test "a longer ledger puts the handle at its own end" {
  tab = open_small()
  tab.click("Play")
  tab.click("Invent another")
  wait(1s)
  expect tab.value("Date handle") == "{day_zero + 200}"
}

// A2 is open for one night, B2 for two and A3 for none. The timeline spans 420 days from January 5.
const brief_debts = """
  {ledger_heading}
  2026-01-05,,Ash,North,invoice,A1,2000.00,2026-02-04,
  2026-01-05,,Birch,South,invoice,B1,5000.00,2026-02-04,
  2026-03-03,,Ash,North,invoice,A2,90000.00,2026-04-02,
  2026-03-04,2026-03-03,Ash,North,payment,A2,90000.00,,
  2026-04-07,,Birch,South,payment,,3000.00,,
  2026-04-07,2026-03-01,Birch,South,invoice,B2,40000.00,2026-05-07,
  2026-04-07,,Birch,South,dispute,B2,40000.00,,
  2026-04-09,,Birch,South,credit_note,B2,40000.00,,
  2026-05-12,,Ash,North,invoice,A3,200000.00,2026-06-11,
  2026-05-12,,Ash,North,payment,A3,200000.00,,
  """

fn open_brief_debts() -> BrowserTab {
  tab = open_tab("/")
  choose_file(tab, "brief.csv", brief_debts.bytes)
  tab
}

fn peak_on(tab: BrowserTab, chosen: Str) -> Text {
  go_to(tab, chosen)
  tab.texts(css(".peak")).join(" ")
}

// The corners of the outline that are at the top or past it.
fn top_corners(tab: BrowserTab) -> List<Text> {
  points = tab.attribute(css("polygon.band-current"), "points") else panic("it has points")
  corners = points.split(' ').list().map(it => "{it}")
  corners.filter(it => it.ends_with(",0.0") or it.contains(",-"))
}

test "the peak counts a debt that was open for one night, from the day that it was recorded" {
  tab = open_brief_debts()
  expect peak_on(tab, "2026-03-02") == "Peak $7.0k"
  expect peak_on(tab, "2026-03-03") == "Peak $97.0k"
  expect peak_on(tab, "2026-03-04") == "Peak $97.0k"
  expect shown_sum(tab).ends_with(" $7,000.00")
}

test "the outline tops out on the peak's day, and a debt that's paid the same day is no peak" {
  tab = open_brief_debts()
  for chosen in ["2026-05-12", "2026-06-01"] {
    expect peak_on(tab, chosen) == "Peak $97.0k"
    expect top_corners(tab) == ["13.57,0.0"]  // March 3 is 57 days along.
  }
}

test "a customer narrows the peak" {
  tab = open_brief_debts()
  choose(tab, "Ash")
  expect peak_on(tab, "2026-06-01") == "Peak $92.0k"
}

test "a region narrows the peak, which counts disputed money and ignores unapplied credit" {
  tab = open_brief_debts()
  tab.click(css(".regions .name", text: "South"))
  expect peak_on(tab, "2026-04-06") == "Peak $5.0k"
  expect peak_on(tab, "2026-06-01") == "Peak $45.0k"
  expect top_corners(tab) == ["21.90,0.0"]  // April 7 is 92 days along, and ties with April 8.
}

test "a band doesn't narrow the peak" {
  tab = open_brief_debts()
  tab.click(css(".tile.band-over_90"))
  expect tab.is_visible("Remove the filter Over 90 days")
  expect peak_on(tab, "2026-06-01") == "Peak $97.0k"
}

test "the first invented ledger's peak is what its bands came to on February 25" {
  expect open_tab("/").texts(css(".peak")) == ["Peak $975k"]
}

test "the peak finds one night in the longest and largest ledger that a file can have" {
  tab = open_ledger([
    entry(0, :invoice(30), "A1", 1),
    entry(40_001, :invoice(40_031), "A2", 4_999_999_999_999),
    entry(40_002, :payment, "A2", 4_999_999_999_999),
    entry(73_048, :payment, "A1", 1),
  ])
  expect peak_on(tab, "2169-12-31") == "Peak $50000.00M"
  expect top_corners(tab) == ["54.76,0.0"]
}

test "the timeline is flat until something has been open" {
  tab = open_ledger([entry(day_zero, :payment, "", 250_00)])
  expect peak_on(tab, "2027-03-01") == "Peak $0"
  expect top_corners(tab).is_empty()
}
