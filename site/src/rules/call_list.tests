import ./examples { called, entry, history, log_of, promised }
import ./ledger { Cents, Day, Entry }
import ./logged_call { LoggedCall }
import ./outcome { Promised }

// A customer who's usually `usual` days late, with an invoice that's `late` days late on day 200.
fn customer(name: Str, usual: Int, late: Int, amount: Cents) -> List<Entry> {
  history(usual, customer: name) + [entry(100, :invoice(200 - late), "A", amount, customer: name)]
}

fn listed(ledger: [Entry], log: [LoggedCall] = []) -> List<Text> {
  books = rebuild(ledger, 200)
  rows = CallList(books.accounts, Diary(log_of(log), books)).listed
  rows.map(row => "{row.customer} +{row.slip()} {row.to_chase}")
}

fn held(ledger: [Entry], log: [LoggedCall]) -> List<(Text, Promised?, Day?)> {
  books = rebuild(ledger, 200)
  holds = CallList(books.accounts, Diary(log_of(log), books)).held
  holds.map(hold => (hold.customer, hold.promised, hold.until))
}

test "the list goes by slip, and not by lateness or by size" {
  ledger =
    customer("Slow", 60, 66, 9000) + customer("Big", 20, 27, 5000) + customer("Prompt", 0, 12, 10)
  expect listed(ledger) == ["Prompt +12 10", "Big +7 5000"]
  expect listed([]).is_empty()
}

test "ties go to the larger amount, and then by name" {
  ledger = customer("Cedar", 0, 9, 10) + customer("Birch", 0, 9, 10) + customer("Yew", 0, 9, 11)
  expect listed(ledger) == ["Yew +9 11", "Birch +9 10", "Cedar +9 10"]
}

test "a dispute moves a customer down, and off the list if it covers all that's overdue" {
  ledger = customer("Ash", 0, 40, 1000) + customer("Birch", 0, 30, 1000)
  expect listed(ledger + [entry(190, :dispute, "A", 500)]) == ["Birch +30 1000", "Ash +20 500"]
  expect listed(ledger + [entry(190, :dispute, "A", 1000)]) == ["Birch +30 1000"]
}

test "a second dispute, of one cent, doesn't excuse the money that the first one released" {
  ledger = customer("Ash", 0, 100, 10_000_00)
    + [entry(100, :dispute, "A", 10_000_00), entry(110, :resolution, "A", 0)]
  expect listed(ledger) == ["Ash +90 1000000"]
  again = [entry(198, :dispute, "A", 1), entry(199, :resolution, "A", 0)]
  expect listed(ledger + again) == ["Ash +89 1000000"]
}

test "nobody is chased for money that we already hold" {
  ledger = customer("Ash", 0, 40, 1000)
  expect listed(ledger + [entry(190, :payment, "", 300)]) == ["Ash +40 700"]
  expect listed(ledger + [entry(190, :payment, "", 1000)]).is_empty()
}

test "nobody is called because we were slow to match their payment to its invoice" {
  ledger = customer("Ash", 0, 50, 10_000_00) + [
    entry(150, :payment, "", 10_000_00),
    entry(169, :invoice(199), "B", 100_00),
    entry(195, :allocation, "A", 10_000_00),
  ]
  expect listed(ledger) == []
}

test "a credit note isn't a late payment, even if it waited to be applied" {
  ledger = customer("Ash", 0, 50, 10_000_00) + [
    entry(169, :invoice(199), "B", 100_00),
    entry(195, :credit_note, "", 10_000_00),
    entry(195, :allocation, "A", 10_000_00),
  ]
  expect listed(ledger) == []
}

test "an early payer who has slipped isn't called before anything is overdue" {
  expect listed(customer("Ash", -10, 0, 1000)).is_empty()
  expect listed(customer("Ash", -10, 1, 1000)) == ["Ash +11 1000"]
}

test "broken promises come first, by amount and then name, whatever their slip" {
  ledger = customer("Ash", 0, 90, 9000)
    + customer("Birch", 0, 50, 10)
    + customer("Yew", 9, 1, 11)
    + [entry(100, :invoice(199), "A", 10, customer: "Alder")]
    + [entry(100, :invoice(200), "A", 99, customer: "Not overdue")]
  names: List<Text> = ["Birch", "Yew", "Alder", "Not overdue"]
  log = names.map(name => LoggedCall { ..promised(190, 5, 196, customer: name), again: 230 })
  expect listed(ledger, log: log) == ["Yew +0 11", "Alder +0 10", "Birch +50 10", "Ash +90 9000"]
  expect held(ledger, log).is_empty()
}

test "a call after a promise broke holds anyone with money to chase, until its date" {
  ledger = customer("Ash", 0, 90, 9000)
    + customer("Yew", 9, 1, 11)
    + [entry(100, :invoice(199), "A", 10, customer: "Alder")]
    + [entry(100, :invoice(200), "A", 99, customer: "Not overdue")]
  names: List<Text> = ["Yew", "Alder", "Not overdue"]
  broken = names.map(name => promised(190, 5, 195, customer: name))
  too_soon = broken + names.map(name => called(199, 201, customer: name))
  expect listed(ledger, log: too_soon) == ["Ash +90 9000"]
  expect held(ledger, too_soon) == [("Alder", none, some(201)), ("Yew", none, some(201))]

  due = too_soon + names.map(name => called(199, 200, customer: name))
  expect listed(ledger, log: due) == ["Yew +0 11", "Alder +0 10", "Ash +90 9000"]
  expect held(ledger, due).is_empty()
}

test "a waiting promise comes off the amount to chase, and a tie goes by what's left" {
  ledger = customer("Ash", 0, 9, 100) + customer("Birch", 0, 9, 60)
  expect listed(ledger, log: [promised(190, 50, 197)]) == ["Birch +9 60", "Ash +9 50"]
  log = [promised(190, each(100, 101), 197)]
  expect listed(ledger, log: log) == ["Birch +9 60"]
  expect held(ledger, log) == [("Ash", some(:all_overdue), none)]
}

test "only those who'd be listed, or named as too new, are on hold" {
  ledger = customer("Ash", 0, 7, 100)
    + customer("Birch", 0, 6, 100)
    + [entry(100, :invoice(199), "A", 10, customer: "Alder")]
    + [entry(100, :invoice(200), "A", 10, customer: "Not overdue")]
  names: List<Text> = ["Ash", "Birch", "Alder", "Not overdue"]
  log = names.map(name => called(190, 201, customer: name))
  expect listed(ledger, log: log).is_empty()
  expect held(ledger, log) == [("Alder", none, some(201)), ("Ash", none, some(201))]
}

// A large invoice that was paid on time keeps this customer's slip small.
fn skipper(name: Str, late: Int, amount: Cents) -> List<Entry> {
  customer(name, 0, late, amount) + [
    entry(160, :invoice(190), "Paid", 100_000_00, customer: name),
    entry(190, :payment, "Paid", 100_000_00, customer: name),
  ]
}

test "an old debt is listed from $100, and from its 91st day" {
  expect listed(skipper("Ash", 91, 100_00)) == ["Ash +0 10000"]
  expect listed(skipper("Ash", 91, 99_99)).is_empty()
  expect listed(skipper("Ash", 90, 100_00)).is_empty()
}

test "old debts go between broken promises and slips, by how much is old and then by name" {
  ledger = skipper("Yew", 99, 2000_00)
    + [entry(100, :invoice(199), "B", 500_00, customer: "Yew")]
    + [entry(100, :invoice(101), "A", 2000_00, customer: "Alder")]
    + skipper("Zelkova", 91, 2000_01)
    + customer("Slipped", 0, 95, 9000_00)
    + customer("Broken", 0, 1, 1)
  expect listed(ledger, log: [promised(190, 5, 191, customer: "Broken")]) == [
    "Broken +1 1", "Zelkova +1 200001", "Alder +0 200000", "Yew +1 250000", "Slipped +95 900000",
  ]
}

test "a dispute that takes a slip under 7 days doesn't move its customer up to the old debts" {
  ledger = customer("Ash", 0, 95, 10_000_00) + customer("Birch", 0, 7, 100)
  expect listed(ledger + [entry(190, :dispute, "A", 9200_00)]) == ["Ash +7 80000", "Birch +7 100"]
  expect listed(ledger + [entry(190, :dispute, "A", 9300_00)]) == ["Birch +7 100", "Ash +6 70000"]
  expect listed(ledger + [entry(190, :dispute, "A", 9900_01)]) == ["Birch +7 100"]

  ended = [entry(190, :dispute, "A", 10_000_00), entry(198, :resolution, "A", 0)]
  expect listed(ledger + ended) == ["Birch +7 100", "Ash +2 1000000"]
}

test "a dispute leaves someone among the old debts if they'd be there without it" {
  ledger = skipper("Ash", 91, 5000_00) + customer("Birch", 0, 7, 100)
  expect listed(ledger + [entry(190, :dispute, "A", 4900_00)]) == ["Ash +0 10000", "Birch +7 100"]
}

test "a promise puts someone on hold once it leaves too little of the old debt that lists them" {
  more = [entry(100, :invoice(199), "B", 500_00)]
  ledger = more + each(skipper("Ash", 91, 300_00), [entry(100, :invoice(109), "A", 300_00)])
  expect listed(ledger, log: [promised(191, 200_00, 200)]) == ["Ash +0 60000"]
  for (amount, reason) in [
    (200_01, Promised.old_debt(99_99)),
    (799_99, Promised.old_debt(0)),
    (800_00, Promised.all_overdue),
  ] {
    log = [promised(191, amount, 200)]
    expect listed(ledger, log: log).is_empty()
      and held(ledger, log) == [("Ash", some(reason), none)]
  }
}

test "a promise of their old debt is no reason to hold someone who has slipped" {
  ledger = customer("Ash", 0, 91, 300_00) + [entry(100, :invoice(199), "B", 500_00)]
  call = promised(190, 300_00, 200)
  expect listed(ledger, log: [call]) == ["Ash +34 50000"]
  expect held(ledger, [LoggedCall { ..call, again: 201 }]) == [("Ash", none, some(201))]
}

test "those who were listed a week before, for any reason, aren't new" {
  ledger = customer("Ash", 0, 14, 100) + customer("Birch", 0, 13, 100) + skipper("Yew", 98, 100_00)
  earlier = listed_a_week_before(rebuild(ledger, 200))
  expect ["Ash", "Birch", "Yew"].map(name => earlier.has(name)) == [true, false, true]
}
