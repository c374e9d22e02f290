// A ledger for the page tests about calls and promises, and short ways to work the page.
import test_tabs { BrowserTab, css, open_tab }
import ./small_ledger { choose_file }

// Ash and Birch usually pay on time, and Cedar is too new to rank.
pub const ledger = """
  recorded,dated,customer,region,kind,invoice,amount,due,note
  2026-01-05,,Ash,North,invoice,H,500.00,2026-02-04,
  2026-02-04,,Ash,North,payment,H,100.00,,
  2026-02-04,,Ash,North,payment,H,100.00,,
  2026-02-04,,Ash,North,payment,H,100.00,,
  2026-02-04,,Ash,North,payment,H,100.00,,
  2026-02-04,,Ash,North,payment,H,100.00,,
  2026-01-05,,Birch,North,invoice,H,500.00,2026-02-04,
  2026-02-04,,Birch,North,payment,H,100.00,,
  2026-02-04,,Birch,North,payment,H,100.00,,
  2026-02-04,,Birch,North,payment,H,100.00,,
  2026-02-04,,Birch,North,payment,H,100.00,,
  2026-02-04,,Birch,North,payment,H,100.00,,
  2026-11-01,,Ash,North,invoice,A1,10000.00,2026-12-01,
  2026-12-02,,Birch,North,invoice,B1,4000.00,2027-01-01,
  2026-12-16,,Cedar,North,invoice,C1,700.00,2027-01-15,
  """

// Opens the file, and goes to today.
pub fn open_in(tab: BrowserTab, text: Str) {
  choose_file(tab, "ledger.csv", text.bytes)
  expect tab.has_text(css(".source"), "ledger.csv")
  go_to(tab, "03-01")
}

pub fn open_with(rows: [Text]) -> BrowserTab {
  tab = open_tab("/")
  open_in(tab, "{ledger}\n{rows.join("\n")}")
  tab
}

pub const calls_heading = "recorded,customer,again,amount,by,note"
pub const birch_promises = "2027-02-01,Birch,2027-02-08,3000.00,2027-02-15,Spoke to accounts"

pub fn open_calls(tab: BrowserTab, rows: [Text]) {
  tab.add_file("calls.csv", "text/csv", "{calls_heading}\n{rows.join("\n")}\n".bytes)
  tab.type("Open calls", "calls.csv")
}

pub fn go_to(tab: BrowserTab, day_in_2027: Str) { tab.type("Date", "2027-{day_in_2027}") }

pub fn choose(tab: BrowserTab, name: Str) { tab.click(css("#customers button", text: name)) }

// These are about the customer who's chosen.
pub fn log_call(tab: BrowserTab, note: Str, amount: Str = "", by: Str = "") {
  tab.click("Log a call")
  tab.type("Note", note)
  tab.type("Promised amount", amount)
  tab.type("Pay by", by)
  tab.click("Log the call")
}

pub fn shown_notes(tab: BrowserTab) -> List<Text> { tab.texts(css("#call-history .note")) }

pub fn shown_promises(tab: BrowserTab) -> List<Text> {
  tab.texts(css("#call-history .promise")).map(it => "{it.cut_text(" paid").0}")
}

pub fn shown_list(tab: BrowserTab) -> Text {
  tab.texts(css(".call :is(strong, .badge, .slip, .chase)")).filter(it => it != "").join(", ")
}

pub fn shown_holds(tab: BrowserTab) -> List<Text> { tab.texts(css(".holds li")) }
