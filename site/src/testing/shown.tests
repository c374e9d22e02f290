// Short ways for a test to read back what the page shows and saves.
import test_tabs { BrowserTab, css }
import ./ledgers { calls_heading }
import ./steps { go_to }

// The five bands, the unapplied credits and the total.
pub fn shown_sum(tab: BrowserTab) -> Text { tab.texts(css(".sum strong")).join(" ") }

// The amounts over the roll chart's bars, down each column in turn, with the columns' dates.
pub fn shown_bars(tab: BrowserTab) -> Text { tab.texts(css("#rolls .column text")).join(" ") }

// The rows of the table in the element with this id, with a bar between each two cells.
pub fn shown_rows(tab: BrowserTab, id: Str) -> List<Text> {
  cells = tab.texts(css("#{id} tbody :is(td, th)"))
  cells.chunks(tab.count(css("#{id} thead th"))).map(row => row.join(" | "))
}

// The amounts of the entries of this kind in "All entries", newest first.
pub fn shown_amounts(tab: BrowserTab, kind: Str) -> List<Text> {
  rows = shown_rows(tab, "account").filter(row => row.starts_with(kind))
  rows.map(row => "{row.cut_last('|').1?.trim() else panic("it has cells")}")
}

// The call list, with each row's name, any mark, any slip and the amount to chase.
pub fn shown_list(tab: BrowserTab) -> Text {
  words = tab.texts(css(".call :is(strong, .badge, .slip, .chase)")).filter(it => it != "")
  expect words.count(it => it.ends_with(" to chase")) == tab.count(css(".call"))
  words.join(", ").replace(" to chase", "")
}

pub fn shown_list_on(tab: BrowserTab, date: Str) -> Text {
  go_to(tab, date)
  shown_list(tab)
}

pub fn shown_holds(tab: BrowserTab) -> List<Text> { tab.texts(css(".holds li")) }

pub fn shown_too_new(tab: BrowserTab) -> List<Text> { tab.texts(css(".unranked button")) }

// These three are about the customer who's chosen.
pub fn shown_old_debt(tab: BrowserTab) -> List<Text> { tab.texts(css(".verdict strong")) }

pub fn shown_notes(tab: BrowserTab) -> List<Text> { tab.texts(css("#call-history .note")) }

pub fn shown_promises(tab: BrowserTab) -> List<Text> {
  tab.texts(css("#call-history .promise")).map(it => "{it.cut_text(" paid").0}")
}

// These two save a file, and return its rows without the headings.
pub fn saved_list(tab: BrowserTab) -> List<Text> { saved_lines(tab, "Save the call list")[1..] }

pub fn saved_calls(tab: BrowserTab) -> List<Text> {
  lines = saved_lines(tab, "Save calls")
  expect lines[0].ends_with(calls_heading)
  lines[1..]
}

fn saved_lines(tab: BrowserTab, button: Str) -> List<Text> {
  tab.click(button)
  text = tab.downloads().last()?.text() else panic("a file was saved")
  text.lines().map(line => "{line}")
}
