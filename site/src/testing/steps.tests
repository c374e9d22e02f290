// Short ways for a test to work the page.
import test_tabs { BrowserTab, css, open_tab, role }
import ./ledgers { calls_heading, with_rows }

// Every test's clock starts on this day.
const today = "2027-03-01"

// Gives "Open CSV" a file, which it may refuse.
pub fn choose_file(tab: BrowserTab, name: Str, bytes: [u8]) {
  tab.add_file(name, "text/csv", bytes)
  tab.type("Open CSV", name)
}

// Opens a ledger, and leaves the date where that puts it.
pub fn open_file(tab: BrowserTab, name: Str, ledger: Str) {
  choose_file(tab, name, ledger.bytes)
  expect tab.has_text(css(".source"), name)  // A refused file leaves the last ledger open.
}

// Opens a ledger with some more rows, and goes to today.
pub fn open_in(tab: BrowserTab, ledger: Str, rows: [Text] = []) {
  open_file(tab, "ledger.csv", with_rows(ledger, rows))
  go_to(tab, today)
}

// The same, in a new tab.
pub fn open_with(ledger: Str, rows: [Text] = []) -> BrowserTab {
  tab = open_tab("/")
  open_in(tab, ledger, rows: rows)
  tab
}

pub fn open_calls(tab: BrowserTab, rows: [Text]) {
  tab.add_file("calls.csv", "text/csv", with_rows(calls_heading, rows).bytes)
  tab.type("Open calls", "calls.csv")
}

pub fn go_to(tab: BrowserTab, date: Str) { tab.type("Date", date) }

pub fn choose(tab: BrowserTab, customer: Str) {
  tab.click(css("#customers button", text: customer))
}

pub fn show_entries(tab: BrowserTab, customer: Str) {
  choose(tab, customer)
  tab.click(role(:tab, "All entries"))
}

// The call is to the customer who's chosen.
pub fn log_call(tab: BrowserTab, note: Str, amount: Str = "", by: Str = "") {
  tab.click("Log a call")
  tab.type("Note", note)
  tab.type("Promised amount", amount)
  tab.type("Pay by", by)
  tab.click("Log the call")
}
