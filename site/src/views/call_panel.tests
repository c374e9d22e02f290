import test_tabs { css, open_tab, wait }
import ../testing/shown { saved_list, shown_bars, shown_list, shown_sum, shown_too_new }
import ../testing/small_ledger { open_small }
import ../testing/steps { choose, go_to, log_call }

with test_tabs

test "those who've slipped are listed, but not one who's always slow, or a dispute" {
  tab = open_small()
  expect shown_list(tab) == "Ash, +34 days, $2,999.75, Cedar, +15 days, $6,000.00"
  expect tab.texts(css(".call .rank")) == ["1", "2"]
  expect tab.texts(css(".call .usual"))
    == ["North · usually 10 days late", "South · usually on time"]
  expect tab.is_visible("2 calls for $8,999.75.")
  expect shown_too_new(tab) == ["Damson"]
}

test "the first invented ledger has twelve calls, and two customers who are too new" {
  tab = open_tab("/")
  expect shown_sum(tab).ends_with(" $933,617.92") and tab.is_visible("12 calls for $287,545.79.")
  list = shown_list(tab).replace("New this week, ", "")
  expect list.starts_with(
    "Fairlight Studios, +55 days, $48,385.61, Foxglove Nurseries, +55 days, $37,479.11, "
  )
  expect list.ends_with(", Willow Veterinary, +14 days, $741.72")
  expect shown_too_new(tab) == ["Umber Paints", "Orchard Street Deli"]
}

test "the bars show the usual delay and then the slip, on one scale" {
  boxes = open_small().bounding_boxes(css(".delay :last-child"))
  day = boxes[0].width / 34.0
  expect (boxes[1].width / day).round() == 15.0
  expect ((boxes[0].x - boxes[1].x) / day).round() == 10.0
}

test "the list follows the date, and marks who wasn't on it a week before" {
  tab = open_small()
  go_to(tab, "2027-02-26")
  expect tab.count(css(".call .badge")) == 0
  go_to(tab, "2027-02-25")
  expect shown_list(tab).ends_with(", Cedar, New this week, +12 days, $6,000.00")
  expect tab.texts(css(".call .rank")) == ["1", "2"]
  go_to(tab, "2027-01-20")
  expect tab.is_visible("Nobody with money to chase has slipped by 7 days or more.")
  expect tab.is_disabled("Save the call list")
}

test "a customer filters the chart, and a region takes their place and filters the list" {
  tab = open_small()
  tab.click(css(".call strong", text: "Cedar"))
  expect shown_bars(tab)
    == "Nov 1 $2.0k Dec 1 $2.0k Dec 31 $2.0k Jan 30 $6.0k $2.0k Mar 1 $6.0k $2.0k"
  expect tab.count(css(".call")) == 2 and tab.is_visible("Owed by Cedar")
  tab.click(css(".regions .name", text: "North"))
  expect tab.texts(css(".call strong")) == ["Ash"] and tab.is_visible("Owed in North")
  expect tab.is_visible("Call this week in North") and tab.count(css(".unranked")) == 0
}

test "the list can be saved" {
  tab = open_small()
  expect saved_list(tab) == ["Ash,North,10,34,2999.75", "Cedar,South,0,15,6000.00"]
  expect tab.downloads()[0].name == "calls-2027-03-01.csv"
}

test "a list that's too long for its panel has a sign at its foot, which never hides the last row" {
  tab = open_tab("/")
  tab.resize(1280, 800)
  (list, sign) = (tab.bounding_box(css(".scroller")), tab.bounding_box(css(".more")))
  expect tab.count(css(".call")) == 12 and tab.has_text(css(".more"), "Scroll for more")
  expect (sign.y + sign.height).round() == (list.y + list.height).round()

  last = css("li:last-child > .call")
  expect not tab.bounding_box(last).overlaps(list)
  tab.focus(last)
  expect tab.bounding_box(last).overlaps(tab.bounding_box(css(".scroller")))
  expect not tab.bounding_box(last).overlaps(tab.bounding_box(css(".more")))
}

test "another ledger's list, or a region's, starts at its first call" {
  set_time_limit(120s)
  tab = open_tab("/")
  tab.click(css("li:first-child > .call"))
  tab.scroll_by(css(".scroller"), 0.0, 100_000.0)
  wait(1s)
  expect tab.bounding_box(css(".scroller ol")).y < tab.bounding_box(css(".scroller")).y
  tab.click(each("Invent another", css(".regions .name", text: "North")))
  expect tab.bounding_box(css(".scroller ol")).y >= tab.bounding_box(css(".scroller")).y
}

test "those on hold can be reached under a long list, and the new parts fit a phone" {
  set_time_limit(120s)
  tab = open_tab("/")
  tab.resize(1280, 800)
  choose(tab, "Fairlight Studios")
  log_call(tab, "x".repeat(200), amount: "100000000000.00", by: "2027-04-30")
  tab.click("1 on hold")
  row = tab.bounding_box(css(".holds li"))
  expect tab.is_focused(css(".holds")) and row.overlaps(tab.bounding_box(css(".scroller")))
  expect not row.overlaps(tab.bounding_box(css(".more")))

  for width in [1280, 768, 360] {
    tab.resize(width, 740)
    expect not tab.overflows_horizontally(
      css("html, .holds, #call-history :is(div:has(> table), td)")
    )
  }

  tab.click("Log a call")
  form = tab.bounding_box(css("dialog"))
  expect form.x >= 0.0 and form.x + form.width <= 360.0
  expect not tab.overflows_horizontally(css("dialog"))
}
