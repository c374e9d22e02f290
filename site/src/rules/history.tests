import ./bands { age, combine }
import ./books { rebuild }
import ./examples { Step, ledger_of }

test "each snapshot agrees with the books as they stood on its day" (steps: List<Step>) {
  entries = ledger_of(steps)
  invoices = rebuild(entries, 230).accounts.flat_map(account => account.invoices)
  found = snapshots(invoices, 20, 230, 40)
  expect found.map(snapshot => snapshot.day) == [20, 60, 100, 140, 180, 220, 230]
  for snapshot in found {
    aging = combine(rebuild(entries, snapshot.day).accounts.map(it => age(it, snapshot.day)))
    expect snapshot.bands == Band.all.map(band => aging.in_band(band))
  }
}
