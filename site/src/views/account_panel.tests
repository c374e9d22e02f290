import test_tabs { BrowserTab, css, open_tab, role, wait }
import ../testing/shown { shown_rows }
import ../testing/small_ledger { open_small }
import ../testing/steps { go_to }

with test_tabs

test "a customer's open invoices are listed oldest first, with what's disputed" {
  tab = open_small()
  tab.click(css(".call strong", text: "Cedar"))
  tab.click("See their invoices")
  expect tab.is_focused(css("#account"))
  expect shown_rows(tab, "account") == [
    "C1 | Nov 21, 2026 | 100 days late | $2,000.00 | $2,000.00 | $2,000.00",
    "C2 | Feb 9, 2027 | 20 days late | $6,000.00 | $6,000.00 | –",
  ]
  tab.click(css(".call strong", text: "Ash"))
  expect shown_rows(tab, "account") == [
    "A1 | Jan 10, 2027 | 50 days late | $4,000.00 | $2,999.75 | –",
    "A2 | Mar 11, 2027 | Not yet due | $500.10 | $500.10 | –",
  ]
}

test "their entries are listed newest first, as far as the chosen date" {
  tab = open_small()
  tab.click(css(".call strong", text: "Ash"))
  tab.click(role(:tab, "All entries"))
  expect shown_rows(tab, "account")[0] == "Payment | A1 | Feb 7, 2027 | Feb 11, 2027 | $1,000.25"
  go_to(tab, "2027-02-10")
  expect shown_rows(tab, "account")[0] == "Invoice | A2 | Feb 9, 2027 | Feb 9, 2027 | $500.10"
}

test "the account says why its customer is on the call list, or why not" {
  set_time_limit(120s)
  (day, words) = each(
    ("2027-03-01", "Usually pays on time, and has slipped by 15 days. Call about $6,000.00."),
    ("2027-02-13", "has slipped by 3 days. No call: that's under 7 days."),
    ("2027-02-01", "hasn't slipped. No call: nothing is overdue once disputes"),
    ("2026-11-01", "Too new to rank"),
  )
  tab = open_small()
  tab.click(css(".call strong", text: "Cedar"))
  go_to(tab, day)
  expect tab.has_text(css(".verdict"), words)
}

test "a customer can be followed back to before their first invoice" {
  tab = open_small()
  tab.click(css(".unranked button"))
  go_to(tab, "2027-01-01")
  expect tab.is_visible("They weren't on the books yet on Jan 1, 2027.")
}

test "no column or figure of the open invoices is cut off" {
  tab = open_tab("/")
  tab.click(css("li:first-child > .call"))
  expect tab.has_text(css("#account"), "101 days late")
  for width in [1280, 1100, 1500, 768, 360] {
    tab.resize(width, 800)
    expect not tab.overflows_horizontally(css("#account :is(div:has(> table), td)"))
  }
}

// How much of the box is below its table. The sign is drawn by a style, so that's all that a test
// sees of it. It's stuck over the rows while this is negative, and covered once it has all its
// room.
fn room_for_sign(tab: BrowserTab) -> F64 {
  (box, rows) = (tab.bounding_box(css(".sheet")), tab.bounding_box(css(".sheet > table")))
  (box.y + box.height - rows.y - rows.height).round()
}

test "a long table has a sign at its foot, which never hides the last row, on a phone too" {
  set_time_limit(120s)
  tab = open_tab("/")
  tab.resize(each(1280, 360), 800)
  tab.click(css(".call strong", text: "Foxglove Nurseries"))
  for (sheet, last) in [("Open invoices", "INV-2582"), ("All entries", "INV-1030")] {
    tab.click(role(:tab, sheet))
    expect room_for_sign(tab) < 0.0
    tab.scroll_by(css(".sheet"), 0.0, 100_000.0)
    wait(1s)
    expect room_for_sign(tab) == 22.0 and tab.has_text(css(".sheet"), last)
  }
}

test "a table that fits, or is empty, shows no sign" {
  set_time_limit(120s)
  tab = open_small()
  tab.click(css(".call strong", text: "Cedar"))
  expect room_for_sign(tab) == 22.0
  go_to(tab, "2026-10-20")
  expect tab.is_visible("No invoices are open.") and tab.count(css(".sheet")) == 0
}

// How many pixels of the table have gone past the top of its box.
fn scrolled(tab: BrowserTab) -> F64 {
  (tab.bounding_box(css(".sheet")).y - tab.bounding_box(css(".sheet > table")).y).round()
}

fn scroll_to_the_end(tab: BrowserTab) {
  tab.scroll_by(css(".sheet"), 0.0, 100_000.0)
  wait(1s)
}

test "Foxglove's table starts at its top, though Fairlight's was scrolled to its end" {
  set_time_limit(120s)
  (sheet, first) = each(("Open invoices", "INV-2207 |"), ("All entries", "Invoice | INV-2582 |"))
  tab = open_tab("/")
  tab.click(css(".call strong", text: "Fairlight Studios"))
  tab.click(role(:tab, sheet))
  scroll_to_the_end(tab)
  expect scrolled(tab) > 0.0
  tab.click(css(".call strong", text: "Foxglove Nurseries"))
  expect scrolled(tab) == 0.0 and room_for_sign(tab) < 0.0
  expect shown_rows(tab, "account")[0].starts_with(first)
}

test "whoever is chosen next, their table starts at its top, and stays sorted as it was" {
  set_time_limit(240s)
  (width, sheet) = each((1280, "Open invoices"), (1280, "All entries"), (360, "All entries"))
  tab = open_tab("/")
  names = tab.texts(css(".call strong"))[..5]
  tab.click(css(".call strong", text: names[0]))
  tab.click(role(:tab, sheet))
  tab.click(css("#account th button", text: "Invoice"))
  tab.resize(width, 800)
  top = scrolled(tab)  // On a phone, the choice of order is above the table.
  for name in names[1..] {
    scroll_to_the_end(tab)
    tab.click(css(".call strong", text: name))
    expect scrolled(tab) == top
  }

  tab.resize(1280, 800)
  expect tab.texts(css("#account th[aria-sort=ascending]")) == ["Invoice"]
}
