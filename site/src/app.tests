import test_tabs { css, open_tab }
import ./rules/examples { entry }
import ./testing/shown { shown_sum }
import ./testing/small_ledger { day_zero, open_ledger, open_small, placed, small_entries }
import ./testing/steps { choose, choose_file, go_to }

with test_tabs

test "the bands, less unapplied credits, make the total" {
  tab = open_small()
  expect shown_sum(tab) == "$500.10 $6,700.00 $2,999.75 $9,000.00 $2,000.00 $250.50 $20,949.35"
  expect tab.is_visible("$2,000.00 is disputed")
  expect tab.texts(css(".sum .band-to_90 small")) == ["42% of what's open"]
  expect tab.texts(css(".source")) == ["small.csv · 39 entries so far"]
}

test "an invented ledger can be saved, replaced and opened again" {
  tab = open_tab("/")
  before = shown_sum(tab)
  tab.click("Save CSV")
  tab.click("Invent another")
  expect shown_sum(tab) != before
  choose_file(tab, "saved.csv", tab.downloads()[0].body)
  expect shown_sum(tab) == before
}

test "a saved file tells a spreadsheet that it's UTF-8" {
  tab = open_small()
  tab.click("Save CSV")
  tab.click("Save the call list")
  expect tab.downloads().map(file => file.body.starts_with("\u{feff}")) == [true, true]
}

test "a file that can't be read says why, and leaves the ledger as it was" {
  tab = open_small()
  before = shown_sum(tab)
  choose_file(tab, "empty.csv", "recorded,customer,region,kind,invoice,amount,due\n".bytes)
  expect tab.is_visible("empty.csv wasn't opened: it has no entries.")
  choose_file(tab, "picture.csv", [0xff, 0xd8])
  expect tab.is_visible("picture.csv wasn't opened: it isn't UTF-8 text.")
  expect shown_sum(tab) == before
}

test "the explanation opens and closes" {
  tab = open_tab("/")
  tab.click("How it works")
  expect tab.has_text(css("dialog"), "before the last 60 days")
  expect tab.has_text(css("dialog"), "A payment counts once, however many invoices it goes to")
  expect tab.has_text(css("dialog"), "through 3 days after that date, and then Broken")
  expect tab.has_text(css("dialog"), "come off that part first. At $100.00, it lists someone")
  expect tab.has_text(css("dialog"), "the day that it broke only puts them on hold")
  tab.press("escape")
  expect tab.count(css("dialog")) == 0
}

test "the figures on screen add up to the cent, on any date of an invented ledger" {
  tab = open_tab("/")
  for day in [-340, -200, -61, 0, 133, 200] {
    tab.type("Date handle", "{day_zero + day}")
    cents = tab.texts(css(".sum strong")).map(text => {
      text.replace("$", "").replace(",", "").replace(".", "").to_int() else panic("it's money")
    })

    expect cents[..5].sum() - cents[5] == cents[6] and cents[6] > 0
  }
}

test "a ledger can be a single credit, on a single day" {
  tab = open_ledger(small_entries().filter(entry => entry.invoice.is_empty()))
  tab.click("Play")
  choose(tab, "Birch")
  expect shown_sum(tab) == "$0.00 $0.00 $0.00 $0.00 $0.00 $250.50 -$250.50"
  expect tab.is_visible("No invoices are open.") and tab.is_visible("Play")
}

test "the page fits a phone, a tablet and a laptop" {
  tab = open_tab("/")
  tab.click(css("li:first-child > .call"))
  for width in [360, 768, 1100, 1280] {
    tab.resize(width, 800)
    expect not tab.overflows_horizontally(css("html"))
  }
}

test "the sum can be read to the cent with the most that a file can have" {
  bills =
    [210, 190, 160, 130, 100].map(due => entry(200, :invoice(due), "A{due}", 18_000_000_000_00))
  tab = open_ledger((bills + [entry(200, :payment, "", 10_000_000_000_00)]).map(placed))
  for width in [1240, 1280, 1100, 760, 360] {
    tab.resize(width, 800)
    expect not tab.overflows_horizontally(css(".total"))
    expect not tab.overflows_horizontally(css(".sum"))
  }
}

test "the keyboard reaches all that has a tooltip, and each chart is one stop for Tab" {
  set_time_limit(120s)
  tab = open_small()
  tab.click(css(".call strong", text: "Cedar"))
  expect tab.count(css("[data-tip]:not(button, [tabindex])")) == 0
  for chart in ["#rolls > svg", ".evidence .habit > svg", "#account .habit > svg"] {
    marks = tab.count(css("{chart} [data-tip]"))
    var reached = Set<List<Text?>>()
    tab.focus(css("{chart} [tabindex='0']"))
    for _ in 0..marks {
      _ = reached.add(
        ["data-tip", "d", "x"].map(name => tab.attribute(css("{chart} :focus"), name))
      )
      tab.press("right")
    }

    expect reached.size == marks
  }

  // Each was left at its last mark, and has fewer on this date.
  go_to(tab, "2026-11-01")
  expect tab.count(css("svg [tabindex='0']")) == 2
}

test "clicking and typing at random breaks nothing" {
  set_time_limit(120s)
  open_tab("/").run_random_steps(60)
}
