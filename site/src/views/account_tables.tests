import test_tabs { BrowserTab, css, open_tab, role, wait }
import ../promising_ledger { choose }

with test_tabs

fn is_any_cell_cut(tab: BrowserTab) -> Bool {
  tab.overflows_horizontally(css("html, .sheet, .sheet td, .sheet td *"))
}

test "the reason for Dovetail Joinery's dispute can be read at any width" {
  set_time_limit(120s)
  tab = open_tab("/")
  choose(tab, "Dovetail Joinery")
  tab.click(role(:tab, "All entries"))
  for width in [1920, 1280, 360] {
    tab.resize(width, 800)
    expect tab.has_text(css(".sheet tr", showing: "Dispute raised No purchase order"), "INV-2539")
    expect not is_any_cell_cut(tab)
  }
}
