import ./books { rebuild }
import ./examples { entry, history }
import ./ledger { Cents, Entry }

// A customer who's usually `usual` days late, with an invoice that's `late` days late on day 200.
fn customer(name: Str, usual: Int, late: Int, amount: Cents) -> List<Entry> {
  history(usual, customer: name) + [entry(100, :invoice(200 - late), "A", amount, customer: name)]
}

fn listed(ledger: [Entry]) -> List<Text> {
  calls = call_list(rebuild(ledger, 200).accounts, 200)
  calls.map(call => "{call.customer} +{call.habit.slip} {call.to_chase}")
}

test "the list goes by slip, and not by lateness or by size" {
  ledger =
    customer("Slow", 60, 66, 9000) + customer("Big", 20, 27, 5000) + customer("Prompt", 0, 12, 10)
  expect listed(ledger) == ["Prompt +12 10", "Big +7 5000"]
  expect listed([]).is_empty()
}

test "ties go to the larger amount, and then by name" {
  ledger = customer("Cedar", 0, 9, 10) + customer("Birch", 0, 9, 10) + customer("Yew", 0, 9, 11)
  expect listed(ledger) == ["Yew +9 11", "Birch +9 10", "Cedar +9 10"]
}

test "a dispute moves a customer down, and off the list if it covers all that's overdue" {
  ledger = customer("Ash", 0, 40, 1000) + customer("Birch", 0, 30, 1000)
  expect listed(ledger + [entry(190, :dispute, "A", 500)]) == ["Birch +30 1000", "Ash +20 500"]
  expect listed(ledger + [entry(190, :dispute, "A", 1000)]) == ["Birch +30 1000"]
}

test "a second dispute, of one cent, doesn't excuse the money that the first one released" {
  ledger = customer("Ash", 0, 100, 10_000_00)
    + [entry(100, :dispute, "A", 10_000_00), entry(110, :resolution, "A", 0)]
  expect listed(ledger) == ["Ash +90 1000000"]
  again = [entry(198, :dispute, "A", 1), entry(199, :resolution, "A", 0)]
  expect listed(ledger + again) == ["Ash +89 1000000"]
}

test "nobody is chased for money that we already hold" {
  ledger = customer("Ash", 0, 40, 1000)
  expect listed(ledger + [entry(190, :payment, "", 300)]) == ["Ash +40 700"]
  expect listed(ledger + [entry(190, :payment, "", 1000)]).is_empty()
}

test "nobody is called because we were slow to match their payment to its invoice" {
  ledger = customer("Ash", 0, 50, 10_000_00) + [
    entry(150, :payment, "", 10_000_00),
    entry(169, :invoice(199), "B", 100_00),
    entry(195, :allocation, "A", 10_000_00),
  ]
  expect listed(ledger) == []
}

test "a credit note isn't a late payment, even if it waited to be applied" {
  ledger = customer("Ash", 0, 50, 10_000_00) + [
    entry(169, :invoice(199), "B", 100_00),
    entry(195, :credit_note, "", 10_000_00),
    entry(195, :allocation, "A", 10_000_00),
  ]
  expect listed(ledger) == []
}

test "an early payer who has slipped isn't called before anything is overdue" {
  expect listed(customer("Ash", -10, 0, 1000)).is_empty()
  expect listed(customer("Ash", -10, 1, 1000)) == ["Ash +11 1000"]
}
