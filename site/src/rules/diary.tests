import ./books { rebuild }
import ./examples { called, entry, log_of, promised }

test "a customer's calls go by their day, and then as they were added, up to the chosen day" {
  log = log_of([
    called(105, 120),
    called(106, 120),
    called(100, 120),
    called(105, 110),
    called(101, 120, customer: "Birch"),
  ])
  diary = Diary(log, rebuild([], 105))
  expect diary.calls_to("Ash").map(it => it.id) == ["2", "0", "3"]
  expect diary.calls.map(it => it.id) == ["2", "4", "0", "3"]
  expect diary.follow_up("Ash") == FollowUp { until: 110 }
}

test "calls go by the customer's name, ignoring capitals but not accents" {
  diary = Diary(log_of([called(100, 120, customer: "Émile Weiß")]), rebuild([], 100))
  expect ["ÉMILE WEISS", "Emile Weiß"].map(name => diary.calls_to(name).size) == [1, 0]
}

test "a promise counts its own customer's payments, and no credit note or allocation" {
  ledger = [
    entry(90, :invoice(95), "A", 1000),
    entry(101, :payment, "A", 1),
    entry(101, :payment, "", 2),
    entry(101, :payment, "Unknown", 4),
    entry(102, :allocation, "A", 2),
    entry(102, :credit_note, "A", 8),
    entry(102, :payment, "A", 16, customer: "Birch"),
    Entry { ..entry(104, :payment, "A", 32), dated: 101 },
  ]
  diary = Diary(log_of([promised(100, 100, 110, customer: "ASH")]), rebuild(ledger, 103))
  expect diary.follow_up("Ash") == FollowUp { promised: 93 }
}
