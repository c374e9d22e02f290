import ./debt { Release }
import ./examples { account_of, entry }
import ./ledger { Kind }

const billed = entry(0, :invoice(30), "A", 1000)

test "a partial payment leaves the rest open, and is timed by when it was made" {
  account = account_of([billed, Entry { ..entry(40, :payment, "A", 301), dated: 37 }])
  expect (account.owed, account.invoices[0].open.total, account.unapplied) == (699, 699, 0)
  expect account.payment_parts.map(it => (it.due, it.paid_on, it.paid.total)) == [(30, 37, 301)]
}

test "what an invoice can't take becomes unapplied credit" {
  account = account_of([billed, entry(40, each(Kind.payment, Kind.credit_note), "A", 1200)])
  expect (account.owed, account.invoices[0].open.total, account.unapplied) == (-200, 0, 200)
}

test "money for no known invoice waits, and only as much as came can be allocated" {
  var account = account_of([billed, entry(35, :payment, each("", "Z"), 600)])
  expect (account.owed, account.invoices[0].open.total, account.unapplied) == (400, 1000, 600)
  account.record(entry(50, :allocation, "A", 900))
  expect (account.owed, account.invoices[0].open.total, account.unapplied) == (400, 400, 0)
}

test "a new invoice takes what names it, longest waiting first, and each keeps its kind and date" {
  account = account_of([
    entry(1, :payment, "", 10),
    entry(2, :credit_note, "A", 300),
    entry(3, :payment, "B", 20),
    entry(4, :payment, "A", 400),
    Entry { ..entry(5, :payment, "A", 500), dated: 0 },
    entry(6, :credit_note, "A", 600),
    entry(9, :invoice(30), "A", 1000),
  ])
  expect (account.owed, account.invoices[0].open.total, account.unapplied) == (-830, 0, 830)
  expect account.payment_parts.map(it => (it.paid_on, it.paid.total)) == [(4, 400), (0, 300)]
  expect account.credits.map(it => (it.dated, it.amount)) == [(1, 10), (3, 20), (0, 200), (6, 600)]
}

test "an allocation takes the credit that has its date, and then what has waited longest" {
  waiting = [31, 32, 33].map(day => entry(day, :payment, "", 100))
  allocation = Entry { ..entry(50, :allocation, "A", 150), dated: 33 }
  account = account_of([billed] + waiting + [allocation])
  expect account.payment_parts.map(it => (it.paid_on, it.paid.total)) == [(33, 100), (31, 50)]
  expect account.credits.map(it => (it.dated, it.amount)) == [(31, 50), (32, 100)]
}

test "an allocation takes a payment of its own amount whole, though another has waited longer" {
  waiting = [entry(each(31, 33), :payment, "", 5), entry(33, :payment, "", 100)]
  allocation = Entry { ..entry(50, :allocation, "A", 100), dated: each(33, 50) }
  account = account_of([billed] + waiting + [allocation])
  expect account.payment_parts.map(it => (it.paid_on, it.paid.total)) == [(33, 100)]
}

test "a dispute stays in the balance, and can't be for more than is open" {
  account = account_of([billed, entry(5, :payment, "A", 100), entry(9, :dispute, "A", 5000)])
  expect account.owed == 900
  expect account.invoices[0].open == Debt { total: 900, disputed: 900 }
}

test "a payment goes to the undisputed part first" {
  account = account_of([billed, entry(5, :dispute, "A", 400), entry(9, :payment, "A", 700)])
  expect account.invoices[0].open == Debt { total: 300, disputed: 300 }
  expect account.payment_parts[0].paid == Debt { total: 700, disputed: 100 }
}

test "a credit note goes to the disputed part first, and isn't a payment" {
  account = account_of([billed, entry(5, :dispute, "A", 400), entry(9, :credit_note, "A", 300)])
  expect account.invoices[0].open == Debt { total: 700, disputed: 100 }
  expect account.payment_parts.is_empty()
}

test "a resolution releases the disputed part, and a second one changes nothing" {
  account = account_of([
    billed,
    entry(5, :dispute, "A", 400),
    entry(60, :resolution, "A", 0),
    entry(70, :resolution, "A", 0),
  ])
  expect account.invoices[0].open
    == Debt { total: 1000, releases: [Release { cents: 400, on: 60 }] }
}

test "an entry goes to the invoice that it names, and leaves those on either side alone" {
  (kind, total, disputed) = each(
    (Kind.payment, 700, 400),
    (Kind.credit_note, 700, 100),
    (Kind.allocation, 950, 400),
    (Kind.dispute, 1000, 700),
    (Kind.resolution, 1000, 100),
  )
  before = account_of(
    ["A1", "A", "A2"].flat_map(it => [
      entry(0, :invoice(30), it, 1000),
      entry(5, :dispute, it, 400),
    ]) + [entry(6, :payment, "", 50)]
  )
  var after = copy before
  after.record(entry(9, kind, "A", 300))
  expect (after.invoices[1].open.total, after.invoices[1].open.disputed) == (total, disputed)
  expect after.invoices[0] == before.invoices[0] and after.invoices[2] == before.invoices[2]
}
