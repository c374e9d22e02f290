// A ledger that's small enough to work out by hand, which the page tests open as a file.
import test_tabs { BrowserTab, open_tab }
import ../rules/examples { entry, history }
import ../rules/ledger { Entry }
import ../rules/ledger_file
import ./steps { open_file }

// Day 200 is March 1, 2027, which is today in a test. So day 170 is January 30, day 140 is
// December 31, and day 0 is August 13.
pub const day_zero = 20_678

// Ash is usually 10 days late, Birch 60, and Cedar is on time. Damson is new.
pub fn small_entries() -> List<Entry> {
  habits = history(10) + history(60, customer: "Birch") + history(0, customer: "Cedar")
  (
    habits + [
      entry(120, :invoice(150), "A1", 4000_00),
      Entry { ..entry(182, :payment, "A1", 1000_25), dated: 178 },
      entry(180, :invoice(210), "A2", 500_10),
      entry(105, :invoice(135), "B1", 9000_00, customer: "Birch"),
      entry(200, :payment, "", 250_50, customer: "Birch"),
      entry(70, :invoice(100), "C1", 2000_00, customer: "Cedar"),
      Entry { ..entry(90, :dispute, "C1", 2000_00, customer: "Cedar"), note: "Damaged" },
      entry(150, :invoice(180), "C2", 6000_00, customer: "Cedar"),
      entry(175, :invoice(189), "D1", 700_00, customer: "Damson"),
    ]
  ).map(placed)
}

// Moves an entry to the small ledger's dates, and to its customer's region.
pub fn placed(it: Entry) -> Entry {
  Entry {
    ..it,
    recorded: day_zero + it.recorded,
    dated: day_zero + it.dated,
    kind: if it.kind is :invoice(due) { :invoice(day_zero + due) } else { it.kind },
    region: match it.customer {
      "Ash" => "North"
      "Damson" => "East"
      else => "South"
    },
  }
}

// Opens these entries in a new tab, and leaves the date where that puts it.
pub fn open_ledger(opened: [Entry]) -> BrowserTab {
  tab = open_tab("/")
  open_file(tab, "small.csv", ledger_file.write(opened))
  tab
}

pub fn open_small() -> BrowserTab { open_ledger(small_entries()) }
