import test_tabs { BrowserTab, css, open_tab, role }
import ../rules/examples { entry }
import ../testing/small_ledger { day_zero, open_ledger }
import ../testing/steps { choose }

with test_tabs

fn is_any_cell_cut(tab: BrowserTab) -> Bool {
  tab.overflows_horizontally(css("html, .sheet, .sheet td, .sheet td *"))
}

test "the reason for Dovetail Joinery's dispute can be read at any width" {
  set_time_limit(120s)
  tab = open_tab("/")
  choose(tab, "Dovetail Joinery")
  tab.click(role(:tab, "All entries"))
  for width in [1920, 1280, 360] {
    tab.resize(width, 800)
    expect tab.has_text(css(".sheet tr", showing: "Dispute raised No purchase order"), "INV-2539")
    expect not is_any_cell_cut(tab)
  }
}

test "no cell of either table is cut off, with a long note, number and amount, at any width" {
  set_time_limit(240s)
  words = each("W", "Goods came late. ").repeat(200)
  (note, number) = (words.first_bytes(199) + "!", words.first_bytes(29) + "!")
  tab = open_ledger([
    entry(day_zero, :invoice(day_zero + 30), number, 40_000_000_000_00),
    entry(day_zero, :payment, "", 10_000_000_000_00),
    Entry { ..entry(day_zero, :allocation, number, 20_000_000_000_00), note },
    Entry { ..entry(day_zero, :dispute, number, 20_000_000_000_00), note },
  ])
  choose(tab, "Ash")
  for (sheet, notes) in [("Open invoices", 0), ("All entries", 2)] {
    tab.click(role(:tab, sheet))
    for width in [1920, 1280, 1100, 1099, 800, 768, 360] {
      tab.resize(width, 800)
      expect not is_any_cell_cut(tab)
      expect tab.has_text(css(".sheet"), number)
        and tab.count(css(".sheet td"), showing: note) == notes
    }
  }
}
