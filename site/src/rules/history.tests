import ./bands { Aging, age, combine }
import ./books { rebuild }
import ./examples { Step, ledger_of }
import ./ledger { Entry }

test "each snapshot agrees with the books as they stood on its day" (steps: List<Step>) {
  entries = ledger_of(steps)
  invoices = rebuild(entries, 230).accounts.flat_map(account => account.invoices)
  found = snapshots(invoices, 20, 230, 40)
  expect found.map(snapshot => snapshot.day) == [20, 60, 100, 140, 180, 220, 230]
  for snapshot in found {
    aging = combine(rebuild(entries, snapshot.day).accounts.map(it => age(it, snapshot.day)))
    expect snapshot.bands == Band.all.map(band => aging.in_band(band))
  }
}

type Chosen = Int where 89 <= it <= 260
type Spacing = Int where 1 <= it <= 300

// The slow way to a day's bands, which doesn't look back from a later day.
fn aging_on(day: Day, entries: [Entry], customers: [Text]) -> Aging {
  accounts = rebuild(entries, day).accounts.filter(it => customers.has(it.customer))
  combine(accounts.map(it => age(it, day)))
}

test "the peak is the books' earliest highest day, whichever days are drawn" (
  steps: List<Step>,
  chosen: Chosen,
  spacing: Spacing,
  is_ash_chosen: Bool,
) {
  // The invoices before day 90 are so large that they'd always be the peak.
  entries = ledger_of(steps).filter(it => it.recorded >= 90)
  customers: List<Text> = if is_ash_chosen { ["Ash"] } else { ["Ash", "Birch"] }
  daily = List.filled_by(chosen + 1, day => aging_on(day, entries, customers).open())
  accounts = rebuild(entries, chosen).accounts.filter(it => customers.has(it.customer))
  past = history_of(accounts.flat_map(it => it.invoices), 0, chosen, spacing)
  most = past.peak.from_band(:current)
  expect daily.max() == most and daily.find(most) == past.peak.day

  drawn = List
    .filled_by(chosen + 1, day => day)
    .filter(day => day % spacing == 0 or day == past.peak.day or day == chosen)
  expect past.snapshots.map(it => (it.day, it.from_band(:current)))
    == drawn.map(day => (day, daily[day]))
}
