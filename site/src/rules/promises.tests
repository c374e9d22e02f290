import ./examples { called, entry, promised }

fn paid(recorded: Day, amount: Cents, lag: Int = 0) -> Entry {
  Entry { ..entry(recorded, :payment, "", amount), dated: recorded - lag }
}

fn states(calls: [LoggedCall], payments: [Entry], day: Day) -> Text {
  tallies = tally(calls, payments)
  List
    .filled_by(tallies.size, at => "{state_of(tallies, at, day).label} {tallies[at].paid}")
    .join(", ")
}

test "a promise waits through the third day after its date" {
  expect [110, 113, 114].map(day => states([promised(100, 50, 110)], [paid(105, 49)], day))
    == ["Waiting 49", "Waiting 49", "Broken 49"]
}

test "a promise is kept late only if it needs a payment that's dated after its date" {
  calls = [promised(100, 50, 110)]
  expect states(calls, [paid(105, 20), paid(130, 30, lag: 20)], 130) == "Kept 50"
  expect states(calls, [paid(105, 20), paid(111, 30)], 111) == "Kept late 50"
  expect states(calls, [paid(111, 50), paid(112, 50, lag: 2)], 112) == "Kept 100"
}

test "a payment goes to the latest promise at the end of the day that it was recorded" {
  calls = [promised(100, 50, 110), called(102, 103), promised(105, 60, 110), promised(105, 70, 110)]
  payments = [paid(99, 1), paid(100, 2, lag: 9), paid(104, 4), paid(105, 8, lag: 3)]
  expect states(calls, payments, 105) == "Replaced 6, Replaced 0, Waiting 8"
  expect states([called(100, 101)], payments, 105) == ""
}

test "a new promise replaces one that's waiting, but not one that's broken or kept" {
  first = promised(100, 50, 110)
  expect states([first, promised(113, 9, 150)], [], 150) == "Replaced 0, Waiting 0"
  expect states([first, promised(114, 9, 150)], [paid(120, 50)], 150) == "Broken 0, Kept 50"
  expect states([first, promised(105, 9, 150)], [paid(104, 50)], 150) == "Kept 50, Waiting 0"
}

test "a broken promise waits only for a call that was made on or after the day that it broke" {
  first = promised(100, 50, 110)
  expect follow_up([], [], 114) == FollowUp {}
  expect follow_up([first], [paid(105, 20)], 113) == FollowUp { promised: 30 }
  expect follow_up([first, called(113, 120)], [], 114) == FollowUp { is_broken: true }
  expect follow_up([first, called(114, 120)], [], 119) == FollowUp { is_broken: true, until: 120 }
  expect follow_up([first, called(114, 120)], [], 120) == FollowUp { is_broken: true }
}

test "only the latest call's date to call again counts" {
  expect follow_up([called(100, 150), called(101, 102)], [], 102) == FollowUp {}
}
