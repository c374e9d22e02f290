import test_tabs { BrowserTab, css, open_tab, role, wait }
import ../rules/examples { entry }
import ../rules/ledger { Entry }
import ../testing/ledgers { lone_ledger }
import ../testing/shown { shown_rows }
import ../testing/small_ledger { day_zero, open_ledger, open_small }
import ../testing/steps { choose, go_to, open_with, show_entries }

with test_tabs

test "a customer's open invoices are listed oldest first, with what's disputed" {
  tab = open_small()
  tab.click(css(".call strong", text: "Cedar"))
  tab.click("See their invoices")
  expect tab.is_focused(css("#account"))
  expect shown_rows(tab, "account") == [
    "C1 | Nov 21, 2026 | 100 days late | $2,000.00 | $2,000.00 | $2,000.00",
    "C2 | Feb 9, 2027 | 20 days late | $6,000.00 | $6,000.00 | –",
  ]
  tab.click(css(".call strong", text: "Ash"))
  expect shown_rows(tab, "account") == [
    "A1 | Jan 10, 2027 | 50 days late | $4,000.00 | $2,999.75 | –",
    "A2 | Mar 11, 2027 | Not yet due | $500.10 | $500.10 | –",
  ]
}

test "their entries are listed newest first, as far as the chosen date" {
  tab = open_small()
  tab.click(css(".call strong", text: "Ash"))
  tab.click(role(:tab, "All entries"))
  expect shown_rows(tab, "account")[0] == "Payment | A1 | Feb 7, 2027 | Feb 11, 2027 | $1,000.25"
  go_to(tab, "2027-02-10")
  expect shown_rows(tab, "account")[0] == "Invoice | A2 | Feb 9, 2027 | Feb 9, 2027 | $500.10"
}

test "no column or figure of the open invoices is cut off" {
  tab = open_tab("/")
  tab.click(css("li:first-child > .call"))
  expect tab.has_text(css("#account"), "101 days late")
  for width in [1280, 1100, 1500, 768, 360] {
    tab.resize(width, 800)
    expect not tab.overflows_horizontally(css("#account :is(div:has(> table), td)"))
  }
}

test "both of an allocation's figures can be read in full" {
  tab = open_with(lone_ledger, rows: [
    "2026-10-01,,Ash,North,allocation,A1,10000.00,,",
    "2026-10-01,,Ash,North,payment,,4000.00,,",
  ])
  show_entries(tab, "Ash")
  for width in [1280, 1100, 760, 360] {
    tab.resize(width, 800)
    expect not tab.overflows_horizontally(css("#account td", text: "$4,000.00 of $10,000.00"))
  }
}

fn is_any_cell_cut(tab: BrowserTab) -> Bool {
  tab.overflows_horizontally(css("html, .sheet, .sheet td, .sheet td *"))
}

test "the reason for Dovetail Joinery's dispute can be read at any width" {
  set_time_limit(120s)
  tab = open_tab("/")
  show_entries(tab, "Dovetail Joinery")
  for width in [1920, 1280, 360] {
    tab.resize(width, 800)
    expect tab.has_text(css(".sheet tr", showing: "Dispute raised No purchase order"), "INV-2539")
    expect not is_any_cell_cut(tab)
  }
}

test "no cell of either table is cut off, with a long note, number and amount, at any width" {
  set_time_limit(240s)
  words = each("W", "Goods came late. ").repeat(200)
  (note, number) = (words.first_bytes(199) + "!", words.first_bytes(29) + "!")
  tab = open_ledger([
    entry(day_zero, :invoice(day_zero + 30), number, 40_000_000_000_00),
    entry(day_zero, :payment, "", 10_000_000_000_00),
    Entry { ..entry(day_zero, :allocation, number, 20_000_000_000_00), note },
    Entry { ..entry(day_zero, :dispute, number, 20_000_000_000_00), note },
  ])
  choose(tab, "Ash")
  for (sheet, notes) in [("Open invoices", 0), ("All entries", 2)] {
    tab.click(role(:tab, sheet))
    for width in [1920, 1280, 1100, 1099, 800, 768, 360] {
      tab.resize(width, 800)
      expect not is_any_cell_cut(tab)
      expect tab.has_text(css(".sheet"), number)
        and tab.count(css(".sheet td"), showing: note) == notes
    }
  }
}

// How much of the box is below its table. The sign is drawn by a style, so that's all that a test
// sees of it. It's stuck over the rows while this is negative, and covered once it has all its
// room.
fn room_for_sign(tab: BrowserTab) -> F64 {
  (box, rows) = (tab.bounding_box(css(".sheet")), tab.bounding_box(css(".sheet > table")))
  (box.y + box.height - rows.y - rows.height).round()
}

test "a long table has a sign at its foot, which never hides the last row, on a phone too" {
  set_time_limit(120s)
  tab = open_tab("/")
  tab.resize(each(1280, 360), 800)
  tab.click(css(".call strong", text: "Foxglove Nurseries"))
  for (sheet, last) in [("Open invoices", "INV-2582"), ("All entries", "INV-1030")] {
    tab.click(role(:tab, sheet))
    expect room_for_sign(tab) < 0.0
    scroll_to_the_end(tab)
    expect room_for_sign(tab) == 22.0 and tab.has_text(css(".sheet"), last)
  }
}

test "a table that fits, or is empty, shows no sign" {
  set_time_limit(120s)
  tab = open_small()
  tab.click(css(".call strong", text: "Cedar"))
  expect room_for_sign(tab) == 22.0
  go_to(tab, "2026-10-20")
  expect tab.is_visible("No invoices are open.") and tab.count(css(".sheet")) == 0
}

// How many pixels of the table have gone past the top of its box.
fn scrolled(tab: BrowserTab) -> F64 {
  (tab.bounding_box(css(".sheet")).y - tab.bounding_box(css(".sheet > table")).y).round()
}

fn scroll_to_the_end(tab: BrowserTab) {
  tab.scroll_by(css(".sheet"), 0.0, 100_000.0)
  wait(1s)
}

test "Foxglove's table starts at its top, though Fairlight's was scrolled to its end" {
  set_time_limit(120s)
  (sheet, first) = each(("Open invoices", "INV-2207 |"), ("All entries", "Invoice | INV-2582 |"))
  tab = open_tab("/")
  tab.click(css(".call strong", text: "Fairlight Studios"))
  tab.click(role(:tab, sheet))
  scroll_to_the_end(tab)
  expect scrolled(tab) > 0.0
  tab.click(css(".call strong", text: "Foxglove Nurseries"))
  expect scrolled(tab) == 0.0 and room_for_sign(tab) < 0.0
  expect shown_rows(tab, "account")[0].starts_with(first)
}

test "whoever is chosen next, their table starts at its top, and stays sorted as it was" {
  set_time_limit(240s)
  (width, sheet) = each((1280, "Open invoices"), (1280, "All entries"), (360, "All entries"))
  tab = open_tab("/")
  names = tab.texts(css(".call strong"))[..5]
  tab.click(css(".call strong", text: names[0]))
  tab.click(role(:tab, sheet))
  tab.click(css("#account th button", text: "Invoice"))
  tab.resize(width, 800)
  top = scrolled(tab)  // On a phone, the choice of order is above the table.
  for name in names[1..] {
    scroll_to_the_end(tab)
    tab.click(css(".call strong", text: name))
    expect scrolled(tab) == top
  }

  tab.resize(1280, 800)
  expect tab.texts(css("#account th[aria-sort=ascending]")) == ["Invoice"]
}
