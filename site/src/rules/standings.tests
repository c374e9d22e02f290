import ./books { rebuild }
import ./examples { entry }
import ./ledger { Entry }

test "a region has all that its customers owe, wherever their later entries were made" {
  ledger = [
    Entry { ..entry(1, :invoice(30), "B", 50, customer: "Birch"), region: "South" },
    entry(2, :invoice(30), "A", 1000),
    Entry { ..entry(3, :payment, "", 57, customer: "Cedar"), region: "South" },
    Entry { ..entry(4, :payment, "A", 300), region: "West" },
  ]
  regions = by_region(by_customer(rebuild(ledger, 9)))
  expect regions.map(it => "{it.name} {it.aging.owed}") == ["North 700", "South -7"]
  expect by_region([]).is_empty()
}
