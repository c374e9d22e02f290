// A ledger that's small enough to work out by hand, which the page tests open as a file.
import test_tabs { BrowserTab, css, open_tab }
import ./rules/examples { entry, history }
import ./rules/ledger { Entry }
import ./rules/ledger_file

// Day 200 is March 1, 2027, which is today in a test. So day 170 is January 30, day 140 is
// December 31, and day 0 is August 13.
pub const day_zero = 20_678

// Ash is usually 10 days late, Birch 60, and Cedar is on time. Damson is new.
pub fn entries() -> List<Entry> {
  habits = history(10) + history(60, customer: "Birch") + history(0, customer: "Cedar")
  (
    habits + [
      entry(120, :invoice(150), "A1", 4000_00),
      Entry { ..entry(182, :payment, "A1", 1000_25), dated: 178 },
      entry(180, :invoice(210), "A2", 500_10),
      entry(105, :invoice(135), "B1", 9000_00, customer: "Birch"),
      entry(200, :payment, "", 250_50, customer: "Birch"),
      entry(70, :invoice(100), "C1", 2000_00, customer: "Cedar"),
      Entry { ..entry(90, :dispute, "C1", 2000_00, customer: "Cedar"), note: "Damaged" },
      entry(150, :invoice(180), "C2", 6000_00, customer: "Cedar"),
      entry(175, :invoice(189), "D1", 700_00, customer: "Damson"),
    ]
  ).map(placed)
}

// Moves an entry to the small ledger's dates, and to its customer's region.
pub fn placed(it: Entry) -> Entry {
  Entry {
    ..it,
    recorded: day_zero + it.recorded,
    dated: day_zero + it.dated,
    kind: if it.kind is :invoice(due) { :invoice(day_zero + due) } else { it.kind },
    region: match it.customer {
      "Ash" => "North"
      "Damson" => "East"
      else => "South"
    },
  }
}

pub fn open_ledger(opened: [Entry]) -> BrowserTab {
  tab = open_tab("/")
  choose_file(tab, "small.csv", ledger_file.write(opened).bytes)
  expect tab.has_text(css(".source"), "small.csv")  // A refused file leaves the invented ledger.
  tab
}

pub fn open_small() -> BrowserTab { open_ledger(entries()) }

pub fn choose_file(tab: BrowserTab, name: Str, bytes: [u8]) {
  tab.add_file(name, "text/csv", bytes)
  tab.type("Open CSV", name)
}

// The five bands, the unapplied credits and the total.
pub fn shown_sum(tab: BrowserTab) -> Text { tab.texts(css(".sum strong")).join(" ") }

// The amounts over the roll chart's bars, down each column in turn, with the columns' dates.
pub fn shown_bars(tab: BrowserTab) -> Text { tab.texts(css("#rolls .column text")).join(" ") }

// The rows of the table in the element with this id, with a bar between each two cells.
pub fn shown_rows(tab: BrowserTab, id: Str) -> List<Text> {
  cells = tab.texts(css("#{id} tbody :is(td, th)"))
  cells.chunks(tab.count(css("#{id} thead th"))).map(row => row.join(" | "))
}
