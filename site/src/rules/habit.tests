import ./books { rebuild }
import ./debt { Debt, Release }
import ./examples { Step, account_of, entry, history, ledger_of }
import ./ledger { Entry }

// The slip on day 200 of a customer who usually pays 10 days late.
fn slip_after(entries: List<Entry>) -> Int? {
  habit_of(account_of(history(10) + entries), 200)?.slip
}

fn paid(late: Int, paid_on: Day = 100) -> Payment {
  Payment { invoice: "A", due: paid_on - late, paid_on, part: Debt { total: 1 } }
}

test "the usual delay is the median, whatever the order" {
  expect usual_delay([300, 2, 9, -4, 5].map(late => paid(late)), 200) == 5
  expect usual_delay([300, 2, 9, -4, 5, 7].map(late => paid(late)), 200) == 7
}

test "it takes five payments from before the last 60 days to make a habit" {
  payments = [paid(1), paid(2), paid(3), paid(4), paid(5, paid_on: 140)]
  expect usual_delay(payments, 199) is none
  expect usual_delay(payments, 200) == 3
  expect usual_delay([], 200) is none
}

test "someone who's as late as ever hasn't slipped" {
  expect slip_after([]) == 0
  expect slip_after([entry(160, :invoice(190), "A", 5000)]) == 0
}

test "an early payer slips by paying on time" {
  late = [entry(160, :invoice(190), "A", 5000), entry(190, :payment, "A", 5000)]
  expect habit_of(account_of(history(-9) + late), 200) == Habit { usual: -9, slip: 9 }
}

test "payments in advance can make the usual delay so early that the clock starts before day 0" {
  entries = List.filled(5, entry(100, :payment, "B", 1))
    + [entry(101, :invoice(105), "A", 20), entry(198, :invoice(208), "B", 5)]
  expect habit_of(account_of(entries), 211) == Habit { usual: -108, slip: 214 }
}

test "slip is weighted by amount, over recent payments and what's still awaited" {
  entries: List<Entry> = [
    entry(120, :invoice(150), "open, 40 days over", 1000),
    entry(130, :invoice(160), "paid, 20 days over", 3000),
    entry(190, :payment, "paid, 20 days over", 3000),
    entry(160, :invoice(190), "not yet awaited", 9000),
  ]
  expect slip_after(entries) == (1000 * 40 + 3000 * 20) / 4000
}

test "disputing the least late invoice lowers the slip too" {
  entries: List<Entry> = [
    entry(120, :invoice(150), "A", 1000), entry(150, :invoice(186), "B", 1000),
  ]
  expect slip_after(entries) == 22
  expect slip_after(entries + [entry(195, :dispute, "B", 1000)]) == 20
  expect slip_after(entries + [entry(195, :dispute, "A", 500)]) == 12
}

test "the days spent in dispute don't count once it's over, whether or not it's then paid" {
  entries: List<Entry> = [
    entry(70, :invoice(100), "A", 1000),
    entry(90, :dispute, "A", 1000),
    entry(192, :resolution, "A", 0),
  ]
  expect slip_after(entries) == 8
  expect slip_after(entries + [entry(195, :payment, "A", 1000)]) == 3
}

test "a small dispute doesn't excuse the rest of its invoice" {
  entries: List<Entry> = [
    entry(60, :invoice(90), "A", 1000),
    entry(90, :dispute, "A", 10),
    entry(200, :resolution, "A", 0),
  ]
  expect slip_after(entries) == 99
}

test "a backdated resolution doesn't bring back the days of an earlier dispute" {
  entries: List<Entry> = [
    entry(70, :invoice(100), "A", 1000),
    entry(90, :dispute, "A", 1000),
    entry(192, :resolution, "A", 0),
    entry(193, :dispute, "A", 1),
    Entry { ..entry(199, :resolution, "A", 0), dated: 150 },
  ]
  expect slip_after(entries) == 8
}

test "a payment stops being recent when it's 60 days old" {
  billed = entry(70, :invoice(100), "A", 1000)
  expect slip_after([billed, entry(141, :payment, "A", 1000)]) == 31
  expect slip_after([billed, entry(140, :payment, "A", 1000)]) == 0
}

test "payments of disputed money count toward the usual delay, so a dispute can't shorten it" {
  part =
    each(Debt { total: 1, disputed: 1 }, Debt { total: 1, releases: [Release { cents: 1, on: 0 }] })
  slow = Payment { ..paid(40), part }
  expect usual_delay(List.filled(5, paid(0)) + List.filled(5, slow), 200) == 40
}

test "the slip without disputes is the slip of a ledger that never had them" (steps: List<Step>) {
  set_time_limit(120s)
  ledger = ledger_of(steps)
  for day in 100..=320 by 20 {
    plain = rebuild(ledger.filter(it => it.kind is not :dispute), day).accounts
    for at, account in rebuild(ledger, day).accounts {
      habit = habit_of(plain[at], day) else continue
      expect slip_without_disputes(account, day, habit.usual) == habit.slip
    }
  }
}
