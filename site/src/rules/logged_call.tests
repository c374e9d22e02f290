fn check(again: Day?, amount: Int?, by: Day?) -> LoggedCall {
  checked_call(100, "Ash", again, amount, by, " Left a message\n")
}

test "the next call is 1 to 60 days away" {
  expect check(each(101, 160), none, none).note == "Left a message"
  expect check(each(none, some(100), some(161)), none, none) fails Mistake.again
}

test "a promise has an amount up to $100 billion, and a date 0 to 60 days away" {
  expect check(107, 1, 100).promise == Promise { amount: 1, by: 100 }
  expect check(107, 100_000_000_000_00, 160).promise is not none
  expect check(107, 5, none) fails Mistake.lone_amount
  expect check(107, none, 100) fails Mistake.lone_date
  expect check(107, each(0, -5, 100_000_000_000_01), 100) fails Mistake.amount
  expect check(107, 5, each(99, 161)) fails Mistake.by
}

test "an amount is in whole cents, and may be written as the page shows it" {
  expect read_amount(" ") is none
  expect read_amount(each("2500", " 2500.00 ", "2500.0", "$2,500.00", "2,500")) == 2500_00
  expect read_amount("0.07") == 7 and read_amount("-5") == -5_00
}

test "an amount that might be something else is refused" {
  typed = each("1.005", "25,00", "2.500,00", ",500", "$", ".", "ten", "1 000", "9".repeat(30))
  expect read_amount(typed) fails Mistake.unclear_amount
}
