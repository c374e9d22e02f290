import ./examples { Step, entry, ledger_of }

test "a backdated payment counts from the day that it was recorded" {
  ledger = [entry(0, :invoice(30), "A", 1000), Entry { ..entry(40, :payment, "A", 400), dated: 35 }]
  expect [35, 39, 40].map(day => rebuild(ledger, day).accounts[0].owed) == [1000, 1000, 600]
}

test "a customer isn't on the books before their first entry" {
  ledger = [entry(5, :invoice(30), "A", 1), entry(9, :invoice(30), "B", 1, customer: "Birch")]
  expect [4, 5, 9].map(day => rebuild(ledger, day).accounts.size) == [0, 1, 2]
}

test "a ledger needn't be in order, even within a day" {
  ledger = [
    entry(9, :payment, "A", 300),
    entry(5, :dispute, "A", 200),
    entry(5, :invoice(30), "A", 1000),
  ]
  open = rebuild(ledger, 9).accounts[0].invoices[0].open
  expect (open.total, open.disputed) == (700, 200)
}

test "a customer who moves keeps one account, in the region of their earliest entry" {
  ledger = [
    Entry { ..entry(9, :payment, "A", 300), region: "South", dated: 1 },
    entry(5, :invoice(30), "A", 1000),
    Entry { ..entry(7, :invoice(30), "A", 50, customer: "Birch"), region: "South" },
  ]
  accounts = rebuild(ledger, 9).accounts
  expect accounts.map(it => "{it.customer} {it.region} {it.owed} {it.invoices[0].open.total}")
    == ["Ash North 700 700", "Birch South 50 50"]
}

test "money that came ahead of its invoice goes to it before the day's other entries" {
  ledger = [
    entry(1, :payment, "A", 600),
    entry(5, :dispute, "A", 1000),
    entry(5, :invoice(30), "A", 1000),
  ]
  account = rebuild(ledger, 5).accounts[0]
  expect (account.payment_parts[0].paid.disputed, account.invoices[0].open.disputed) == (0, 400)
}

test "a day's other entries keep the order that the ledger has them in" {
  (billed, raised, ended) =
    (entry(5, :invoice(30), "A", 1000), entry(9, :dispute, "A", 200), entry(9, :resolution, "A", 0))
  expect rebuild([raised, ended, billed], 9).accounts[0].invoices[0].open.disputed == 0
  expect rebuild([ended, raised, billed], 9).accounts[0].invoices[0].open.disputed == 200
}

test "it makes no difference where a ledger's allocations stand among its other entries" (
  steps: List<Step>,
) {
  // There are just two days, so that each has several entries.
  ledger = ledger_of(steps.map(it => Step { ..it, day: it.day / 10 }))
  allocations = ledger.filter(it => it.kind is :allocation)
  others = ledger.filter(it => it.kind is not :allocation)
  expect rebuild(allocations + others, 250).accounts == rebuild(ledger, 250).accounts
  expect rebuild(others + allocations, 250).accounts == rebuild(ledger, 250).accounts
}
