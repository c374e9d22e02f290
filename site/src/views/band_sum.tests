import test_tabs { css, open_tab }
import ../rules/examples { entry }
import ../testing/shown { shown_sum }
import ../testing/small_ledger { day_zero, open_ledger, open_small, placed }

with test_tabs

test "the bands, less unapplied credits, make the total" {
  tab = open_small()
  expect shown_sum(tab) == "$500.10 $6,700.00 $2,999.75 $9,000.00 $2,000.00 $250.50 $20,949.35"
  expect tab.is_visible("$2,000.00 is disputed")
  expect tab.texts(css(".sum .band-to_90 small")) == ["42% of what's open"]
  expect tab.texts(css(".source")) == ["small.csv · 39 entries so far"]
}

test "the figures on screen add up to the cent, on any date of an invented ledger" {
  tab = open_tab("/")
  for day in [-340, -200, -61, 0, 133, 200] {
    tab.type("Date handle", "{day_zero + day}")
    cents = tab.texts(css(".sum strong")).map(text => {
      text.replace("$", "").replace(",", "").replace(".", "").to_int() else panic("it's money")
    })

    expect cents[..5].sum() - cents[5] == cents[6] and cents[6] > 0
  }
}

test "the sum can be read to the cent with the most that a file can have" {
  bills =
    [210, 190, 160, 130, 100].map(due => entry(200, :invoice(due), "A{due}", 18_000_000_000_00))
  tab = open_ledger((bills + [entry(200, :payment, "", 10_000_000_000_00)]).map(placed))
  for width in [1240, 1280, 1100, 760, 360] {
    tab.resize(width, 800)
    expect not tab.overflows_horizontally(css(".total"))
    expect not tab.overflows_horizontally(css(".sum"))
  }
}
