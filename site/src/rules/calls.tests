import ./books { rebuild }
import ./examples { called, entry, history, log_of, promised }
import ./ledger { Cents, Entry }
import ./logged_call { LoggedCall }

// A customer who's usually `usual` days late, with an invoice that's `late` days late on day 200.
fn customer(name: Str, usual: Int, late: Int, amount: Cents) -> List<Entry> {
  history(usual, customer: name) + [entry(100, :invoice(200 - late), "A", amount, customer: name)]
}

fn listed(ledger: [Entry], log: [LoggedCall] = []) -> List<Text> {
  books = rebuild(ledger, 200)
  calls = call_list(books.accounts, Diary(log_of(log), books))
  calls.map(call => "{call.customer} +{call.slip()} {call.to_chase}")
}

fn held(ledger: [Entry], log: [LoggedCall]) -> List<(Text, Bool, Day?)> {
  books = rebuild(ledger, 200)
  holds = on_hold(books.accounts, Diary(log_of(log), books))
  holds.map(hold => (hold.customer, hold.is_promised, hold.until))
}

test "the list goes by slip, and not by lateness or by size" {
  ledger =
    customer("Slow", 60, 66, 9000) + customer("Big", 20, 27, 5000) + customer("Prompt", 0, 12, 10)
  expect listed(ledger) == ["Prompt +12 10", "Big +7 5000"]
  expect listed([]).is_empty()
}

test "ties go to the larger amount, and then by name" {
  ledger = customer("Cedar", 0, 9, 10) + customer("Birch", 0, 9, 10) + customer("Yew", 0, 9, 11)
  expect listed(ledger) == ["Yew +9 11", "Birch +9 10", "Cedar +9 10"]
}

test "a dispute moves a customer down, and off the list if it covers all that's overdue" {
  ledger = customer("Ash", 0, 40, 1000) + customer("Birch", 0, 30, 1000)
  expect listed(ledger + [entry(190, :dispute, "A", 500)]) == ["Birch +30 1000", "Ash +20 500"]
  expect listed(ledger + [entry(190, :dispute, "A", 1000)]) == ["Birch +30 1000"]
}

test "a second dispute, of one cent, doesn't excuse the money that the first one released" {
  ledger = customer("Ash", 0, 100, 10_000_00)
    + [entry(100, :dispute, "A", 10_000_00), entry(110, :resolution, "A", 0)]
  expect listed(ledger) == ["Ash +90 1000000"]
  again = [entry(198, :dispute, "A", 1), entry(199, :resolution, "A", 0)]
  expect listed(ledger + again) == ["Ash +89 1000000"]
}

test "nobody is chased for money that we already hold" {
  ledger = customer("Ash", 0, 40, 1000)
  expect listed(ledger + [entry(190, :payment, "", 300)]) == ["Ash +40 700"]
  expect listed(ledger + [entry(190, :payment, "", 1000)]).is_empty()
}

test "nobody is called because we were slow to match their payment to its invoice" {
  ledger = customer("Ash", 0, 50, 10_000_00) + [
    entry(150, :payment, "", 10_000_00),
    entry(169, :invoice(199), "B", 100_00),
    entry(195, :allocation, "A", 10_000_00),
  ]
  expect listed(ledger) == []
}

test "a credit note isn't a late payment, even if it waited to be applied" {
  ledger = customer("Ash", 0, 50, 10_000_00) + [
    entry(169, :invoice(199), "B", 100_00),
    entry(195, :credit_note, "", 10_000_00),
    entry(195, :allocation, "A", 10_000_00),
  ]
  expect listed(ledger) == []
}

test "an early payer who has slipped isn't called before anything is overdue" {
  expect listed(customer("Ash", -10, 0, 1000)).is_empty()
  expect listed(customer("Ash", -10, 1, 1000)) == ["Ash +11 1000"]
}

test "broken promises come first, by amount and then name, whatever their slip" {
  ledger = customer("Ash", 0, 90, 9000)
    + customer("Birch", 0, 50, 10)
    + customer("Yew", 9, 1, 11)
    + [entry(100, :invoice(199), "A", 10, customer: "Alder")]
    + [entry(100, :invoice(200), "A", 99, customer: "Not overdue")]
  names: List<Text> = ["Birch", "Yew", "Alder", "Not overdue"]
  log = names.map(name => LoggedCall { ..promised(190, 5, 196, customer: name), again: 230 })
  expect listed(ledger, log: log) == ["Yew +0 11", "Alder +0 10", "Birch +50 10", "Ash +90 9000"]
  expect held(ledger, log).is_empty()
}

test "a waiting promise comes off the amount to chase, and a tie goes by what's left" {
  ledger = customer("Ash", 0, 9, 100) + customer("Birch", 0, 9, 60)
  expect listed(ledger, log: [promised(190, 50, 197)]) == ["Birch +9 60", "Ash +9 50"]
  log = [promised(190, each(100, 101), 197)]
  expect listed(ledger, log: log) == ["Birch +9 60"] and held(ledger, log) == [("Ash", true, none)]
}

test "only those who'd be listed, or named as too new, are on hold" {
  ledger = customer("Ash", 0, 7, 100)
    + customer("Birch", 0, 6, 100)
    + [entry(100, :invoice(199), "A", 10, customer: "Alder")]
    + [entry(100, :invoice(200), "A", 10, customer: "Not overdue")]
  names: List<Text> = ["Ash", "Birch", "Alder", "Not overdue"]
  log = names.map(name => called(190, 201, customer: name))
  expect listed(ledger, log: log).is_empty()
  expect held(ledger, log) == [("Alder", false, some(201)), ("Ash", false, some(201))]
}
