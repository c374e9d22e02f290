import ./bands { age, combine }
import ./books { rebuild }
import ./examples { Step, account_of, entry, ledger_of }

fn invoices() -> List<Invoice> {
  account_of([
    entry(0, :invoice(5), "stuck", 7),
    entry(50, :invoice(90), "rolls to 31–60", 3000),
    entry(60, :invoice(95), "credited", 500),
    entry(80, :invoice(100), "falls due", 40),
    entry(100, :invoice(130), "stays current", 600),
    entry(101, :invoice(115), "new and overdue", 90),
    entry(105, :invoice(135), "new and paid", 8),
    entry(110, :credit_note, "credited", 500),
    entry(120, :payment, "new and paid", 8),
    entry(130, :payment, "rolls to 31–60", 1100),
  ]).invoices
}

fn figures(roll: Roll) -> List<Int> {
  [roll.opening, roll.cleared, roll.stayed, roll.rolled, roll.arrived, roll.added, roll.closing]
}

test "each band's money is cleared, stays or rolls on" {
  [latest] = periods(invoices(), 130, 1, none) else panic("one was asked for")
  expect (latest.start, latest.end) == (100, 130)
  expect figures(latest.rolls[0]) == [640, 0, 600, 40, 0, 0, 600]
  expect figures(latest.rolls[1]) == [3500, 1600, 0, 1900, 40, 90, 130]
  expect figures(latest.rolls[2]) == [0, 0, 0, 0, 1900, 0, 1900]
  expect figures(latest.rolls[4]) == [7, 0, 7, 0, 0, 0, 7]
  expect latest.rolls.map(it => it.rate()) == [6, 54, none, none, none]
}

test "choosing a band follows its invoices back to where they came from" {
  found = periods(invoices(), 130, 2, :to_60)
  expect found[0].rolls.map(it => it.opening) == [3000, 0, 0, 0, 0]
  expect found[1].rolls.map(it => it.opening) == [0, 3000, 0, 0, 0]
  expect found[1].rolls.map(it => it.closing) == [0, 0, 1900, 0, 0]
}

test "choosing a band follows its invoices on after they've left it" {
  expect periods(invoices(), 130, 2, :to_90)[1].rolls.map(it => it.closing) == [0, 0, 0, 0, 7]
}

test "the chart agrees with the books as they stood on each of its dates" (steps: List<Step>) {
  ledger = ledger_of(steps)
  known = rebuild(ledger, 230).accounts.flat_map(account => account.invoices)
  for found in periods(known, 230, 4, none) {
    agings = [found.start, found.end].map(
      day => combine(rebuild(ledger, day).accounts.map(account => age(account, day)))
    )
    for at, it in found.rolls {
      expect [it.opening, it.closing] == agings.map(aging => aging.in_band(it.band))
      expect it.arrived == if at == 0 { 0 } else { found.rolls[at - 1].rolled }
      expect figures(it).all(amount => amount >= 0)
    }
  }
}

test "a chosen band's own figures are the same as with no band chosen" (
  steps: List<Step>,
  band: Band,
) {
  known = rebuild(ledger_of(steps), 230).accounts.flat_map(account => account.invoices)
  expect periods(known, 230, 4, band).map(it => it.rolls[Int(band)])
    == periods(known, 230, 4, none).map(it => it.rolls[Int(band)])
}
