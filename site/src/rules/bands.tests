import ./examples { account_of, entry }

test "each band ends on the day that its name says" {
  bands = [-5, 0, 1, 30, 31, 60, 61, 90, 91, 40_000].map(late => Int(band_on(100 + late, 100)))
  expect bands == [0, 0, 1, 1, 2, 2, 3, 3, 4, 4]
}

test "the bands hold what's open, disputes included, and unapplied credit stands apart" {
  account = account_of([
    entry(0, :invoice(5), "A", 1001),
    entry(0, :invoice(60), "B", 200),
    entry(0, :invoice(100), "C", 30),
    entry(10, :payment, "A", 300),
    entry(20, :dispute, "B", 150),
    entry(30, :credit_note, "", 7),
  ])
  aging = age(account, 100)
  expect aging == Aging { bands: [30, 0, 200, 0, 701], unapplied: 7, owed: 924, disputed: 150 }
  expect (aging.overdue(), aging.open()) == (901, 931)
  expect combine([aging, age(account, 101)])
    == Aging { bands: [30, 30, 400, 0, 1402], unapplied: 14, owed: 1848, disputed: 300 }
}
