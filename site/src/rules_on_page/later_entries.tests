// Nothing recorded after the chosen date affects the view, calls included.
import test_tabs { BrowserTab, css, wait }
import ../rules/examples { entry }
import ../rules/ledger { Day, Entry }
import ../testing/small_ledger { day_zero, open_ledger, placed, small_entries }
import ../testing/steps { choose, open_calls }

with test_tabs

const drawn_by: List<Text> = [
  "class", "d", "points", "x", "y", "y1", "y2", "cx", "cy", "r", "width", "height", "data-tip",
]

// A line for each of those attributes, of everything inside the element.
fn shapes_in(tab: BrowserTab, parent: Str) -> List<Text> {
  children = tab.count(css("{parent} > *"))
  if children == 0 { return [] }

  names = drawn_by.filter(name => tab.count(css("{parent} > [{name}]")) > 0)
  var lines = List<Text>()
  for place in 1..=children {
    child = "{parent} > :nth-child({place})"
    for name in names {
      if tab.attribute(css(child), name) is some(value) { lines.push("{name}={value}") }
    }

    lines += shapes_in(tab, child)
  }

  lines
}

data Seen {
  words: Text,
  timeline: List<Text>,
  rolls: List<Text>,
  habits: List<Text>,
  bar_widths: List<F64>,
  files: List<Text>,
}

// All that the page shows and saves, with Ash chosen or with nobody.
fn seen_on(chosen: Day, ledger: [Entry], is_ash_chosen: Bool, calls: [Text] = []) -> Seen {
  tab = open_ledger(ledger)
  if not calls.is_empty() {
    open_calls(tab, calls)
    wait(10s)  // The toast counts all the file's calls.
  }

  tab.type("Date handle", "{chosen}")
  var words = "", habits = List<Text>()
  if is_ash_chosen {
    choose(tab, "Ash")
    habits = shapes_in(tab, "#account .habit > svg") + shapes_in(tab, ".evidence .habit > svg")
    words = tab.screen()
    tab.click("All entries")
  }

  earlier_files = tab.downloads().size  // All of a test's tabs share one list.
  tab.click("Save CSV")
  if not calls.is_empty() { tab.click("Save calls") }
  if tab.is_enabled("Save the call list") { tab.click("Save the call list") }
  seen = Seen {
    words: words + tab.screen(),
    timeline: shapes_in(tab, ".track > svg"),
    rolls: shapes_in(tab, "#rolls > svg"),
    habits,
    bar_widths: tab.bounding_boxes(css(":is(.delay, .band-bar) > span")).map(box => box.width),
    files: tab.downloads()[earlier_files..].map(file => "{file.name}\n{file.text()}"),
  }

  tab.close()
  seen
}

// One of each kind and a new customer, all backdated, and large enough to move every chart.
fn late_news(recorded: Int) -> List<Entry> {
  news = [
    entry(recorded, :invoice(95), "A9", 50_000_00),
    entry(recorded, :payment, "A1", 900_00),
    entry(recorded, :credit_note, "", 700_00),
    entry(recorded, :allocation, "A1", 300_00),
    entry(recorded, :dispute, "A1", 800_00),
    entry(recorded, :resolution, "C1", 0, customer: "Cedar"),
    entry(recorded, :invoice(95), "E1", 30_000_00, customer: "Elm"),
  ]
  news.map(it => Entry { ..placed(it), dated: day_zero + 95, region: "West" })
}

test "the page and its files are the same with or without what was recorded after the chosen date" {
  set_time_limit(240s)
  (days, is_ash_chosen, files) = each((160, true, 1), (180, true, 2), (180, false, 2))
  chosen = day_zero + days
  ledger = late_news(days + 1) + small_entries()
  seen = seen_on(chosen, ledger, is_ash_chosen)
  wanted = seen_on(chosen, ledger.filter(it => it.recorded <= chosen), is_ash_chosen)
  expect seen.words == wanted.words
  expect seen.timeline == wanted.timeline and seen.timeline.any(it => it.starts_with("points="))
  expect seen.rolls == wanted.rolls and seen.rolls.any(it => it.starts_with("d="))
  expect seen.habits == wanted.habits
  expect seen.habits.any(it => it.starts_with("cy=")) == is_ash_chosen
  expect seen.bar_widths == wanted.bar_widths
  expect seen.files == wanted.files and seen.files.size == files
}

// Calls stay in the browser, so each of these views has those of the one before it too.
test "calls change no chart or saved ledger, and later ones change nothing at all" {
  set_time_limit(240s)
  (chosen, ledger) = (day_zero + 180, small_entries())  // February 9
  plain = seen_on(chosen, ledger, true)
  earlier = seen_on(chosen, ledger, true, calls: ["2027-02-01,Ash,2027-02-02,900.00,2027-02-08,"])
  expect earlier.words.contains("Waiting") and not plain.words.contains("Waiting")
  expect (earlier.timeline, earlier.rolls, earlier.habits)
    == (plain.timeline, plain.rolls, plain.habits)
  tables =
    [earlier, plain].map(it => "{it.words.split_text("Who owed what").list().last() else ""}")
  expect tables[0] == tables[1] and tables[0].contains("+20 days")
  expect earlier.files[0] == plain.files[0]

  later: List<Text> = [
    "2027-02-10,Ash,2027-02-20,5.00,2027-02-10,", "2027-02-10,Damson,2027-02-11,,,",
  ]
  expect seen_on(chosen, late_news(181) + ledger, true, calls: later) == earlier
}

// Such an entry stretches the handle's range, and so the timeline's width, but nothing else.
test "an entry from after today doesn't change the timeline's heights or its peak" {
  brief = [entry(101, :invoice(130), "A8", 90_000_00), entry(104, :payment, "A8", 90_000_00)]
  ledger = small_entries() + brief.map(placed)
  var outlines = List<List<Text>>()
  for opened in [ledger, ledger + late_news(2000)] {
    tab = open_ledger(opened)
    tab.type("Date handle", "{day_zero + 180}")
    expect tab.texts(css(".peak")) == ["Peak $92.0k"]
    points = tab.attribute(css("polygon.band-current"), "points") else panic("it has points")
    outlines.push(points.split(' ').list().map(point => "{point.cut(',').1 else ""}"))
  }

  expect outlines[0] == outlines[1]
}
