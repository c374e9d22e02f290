import ./books { rebuild }
import ./examples { Step, account_of, entry, history, ledger_of }
import ./ledger { Entry }

// The slip on day 200 of a customer who usually pays 10 days late.
fn slip_after(entries: List<Entry>) -> Int? {
  habit_of(account_of(history(10) + entries), 200)?.slip
}

// A payment of a cent for each of `lates`, which goes to an invoice that's so many days late.
fn paid(lates: [Int], paid_on: Day = 100) -> List<Entry> {
  [entry(paid_on, :payment, "", lates.size)] + lates.flat_map(late => [
    entry(paid_on, :invoice(paid_on - late), "A", 1),
    entry(paid_on, :allocation, "A", 1),
  ])
}

fn paid_singly(lates: [Int]) -> List<Entry> { lates.flat_map(late => paid([late])) }

test "the usual delay is the median, whatever the order" {
  expect usual_delay(account_of(paid_singly([300, 2, 9, -4, 5])), 200) == 5
  expect usual_delay(account_of(paid_singly([300, 2, 9, -4, 5, 7])), 200) == 7
}

test "it takes five payments from before the last 60 days to make a habit" {
  account = account_of(paid_singly([1, 2, 3, 4]) + paid([5], paid_on: 140))
  expect usual_delay(account, 199) is none
  expect usual_delay(account, 200) == 3
  expect usual_delay(account_of([]), 200) is none
}

test "a payment that's split counts once, at its average cent's lateness, rounded down" {
  (lates, usual): (List<Int>, Int) =
    each(([0, -1], -1), ([0, 1], 0), ([31, 10, 10, 10], 15), ([-3, -3], -3))
  expect usual_delay(account_of(paid_singly([-90, -90, 90, 90]) + paid(lates)), 200) == usual
  expect usual_delay(account_of(paid_singly([-90, 90, 90]) + paid(lates)), 200) is none
}

test "a payment doesn't count while it's all unapplied, and a credit note never does" {
  fifth = each(entry(100, :payment, "", 5), entry(100, :credit_note, "B", 5))
  entries = paid_singly([1, 2, 3, 4]) + [entry(100, :invoice(100), "B", 5), fifth]
  expect usual_delay(account_of(entries), 200) is none
}

test "someone who's as late as ever hasn't slipped" {
  expect slip_after([]) == 0
  expect slip_after([entry(160, :invoice(190), "A", 5000)]) == 0
}

test "an early payer slips by paying on time" {
  late = [entry(160, :invoice(190), "A", 5000), entry(190, :payment, "A", 5000)]
  expect habit_of(account_of(history(-9) + late), 200) == Habit { usual: -9, slip: 9 }
}

test "payments in advance can make the usual delay so early that the clock starts before day 0" {
  entries = List.filled(5, entry(100, :payment, "B", 1))
    + [entry(101, :invoice(105), "A", 20), entry(198, :invoice(208), "B", 5)]
  expect habit_of(account_of(entries), 211) == Habit { usual: -108, slip: 214 }
}

test "slip is weighted by amount, over recent payments and what's still awaited" {
  entries: List<Entry> = [
    entry(120, :invoice(150), "open, 40 days over", 1000),
    entry(130, :invoice(160), "paid, 20 days over", 3000),
    entry(190, :payment, "paid, 20 days over", 3000),
    entry(160, :invoice(190), "not yet awaited", 9000),
  ]
  expect slip_after(entries) == (1000 * 40 + 3000 * 20) / 4000
}

test "disputing the least late invoice lowers the slip too" {
  entries: List<Entry> = [
    entry(120, :invoice(150), "A", 1000), entry(150, :invoice(186), "B", 1000),
  ]
  expect slip_after(entries) == 22
  expect slip_after(entries + [entry(195, :dispute, "B", 1000)]) == 20
  expect slip_after(entries + [entry(195, :dispute, "A", 500)]) == 12
}

test "the days spent in dispute don't count once it's over, whether or not it's then paid" {
  entries: List<Entry> = [
    entry(70, :invoice(100), "A", 1000),
    entry(90, :dispute, "A", 1000),
    entry(192, :resolution, "A", 0),
  ]
  expect slip_after(entries) == 8
  expect slip_after(entries + [entry(195, :payment, "A", 1000)]) == 3
}

test "a small dispute doesn't excuse the rest of its invoice" {
  entries: List<Entry> = [
    entry(60, :invoice(90), "A", 1000),
    entry(90, :dispute, "A", 10),
    entry(200, :resolution, "A", 0),
  ]
  expect slip_after(entries) == 99
}

test "a backdated resolution doesn't bring back the days of an earlier dispute" {
  entries: List<Entry> = [
    entry(70, :invoice(100), "A", 1000),
    entry(90, :dispute, "A", 1000),
    entry(192, :resolution, "A", 0),
    entry(193, :dispute, "A", 1),
    Entry { ..entry(199, :resolution, "A", 0), dated: 150 },
  ]
  expect slip_after(entries) == 8
}

test "a payment stops being recent when it's 60 days old" {
  billed = entry(70, :invoice(100), "A", 1000)
  expect slip_after([billed, entry(141, :payment, "A", 1000)]) == 31
  expect slip_after([billed, entry(140, :payment, "A", 1000)]) == 0
}

test "payments of disputed money count toward the usual delay, so a dispute can't shorten it" {
  ended = List.filled(each(0, 1), entry(0, :resolution, "B", 0))
  slow = [entry(0, :invoice(60), "B", 5), entry(0, :dispute, "B", 5)]
    + ended
    + List.filled(5, entry(100, :payment, "B", 1))
  expect usual_delay(account_of(paid_singly([0, 0, 0, 0, 0]) + slow), 200) == 40
}

test "the slip without disputes is the slip of a ledger that never had them" (steps: List<Step>) {
  set_time_limit(120s)
  ledger = ledger_of(steps)
  for day in 100..=320 by 20 {
    without = rebuild(ledger.filter(it => it.kind is not :dispute), day).accounts
    for at, account in rebuild(ledger, day).accounts {
      habit = habit_of(without[at], day) else continue
      expect slip_without_disputes(account, day, habit.usual) == habit.slip
    }
  }
}
