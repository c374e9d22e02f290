// README.md's rules for promises and the call list, played out a day at a time. It takes the habit,
// what's overdue and what's old from the rules, since slow_model.tests checks those, and nothing
// else.
import ./books { rebuild }
import ./call_list { CallList }
import ./diary { Diary }
import ./examples { called, entry, history, log_of, promised }
import ./habit { habit_of }
import ./ledger { Day, Entry, Kind }
import ./logged_call { LoggedCall }
import ./outcome { old_debt, to_chase }
import ./promises { state_of }

data Word { amount: Int, by: Day, state: Text = "Waiting", payments: List<Entry> = [] }
type Model { words: List<Word> = [], again: Day = 0, is_called_since_breaking: Bool = false }

fn Word.paid(self) -> Int { @payments.sum(it => it.amount) }

fn Model.live_through(edit self, day: Day, calls: [LoggedCall], entries: [Entry]) {
  for edit word in @words {
    if word.state == "Waiting" and day == word.by + 4 {
      word.state = "Broken"
      @is_called_since_breaking = false
    }
  }

  for call in calls {
    (@again, @is_called_since_breaking) = (call.again, true)
    promise = call.promise else continue
    for edit word in @words {
      if word.state == "Waiting" { word.state = "Replaced" }
    }

    @words.push(Word { amount: promise.amount, by: promise.by })
  }

  if @words.is_empty() { return }
  edit latest = @words[@words.size - 1]
  latest.payments += entries.filter(it => it.kind is :payment)
  if latest.paid() < latest.amount { return }
  late = latest.payments.sum(it => if it.dated > latest.by { it.amount } else { 0 })
  latest.state = if latest.paid() - late < latest.amount { "Kept late" } else { "Kept" }
}

// A generated entry or call. They're close together, so that they often meet on a boundary.
data Event { wait: Few, who: Who, verb: Verb, amount: Amount, days: Few }
type Few = Int where 0 <= it <= 4
type Amount = Int where 1 <= it <= 12
type Who = ash | birch | cedar | damson | elm | fir
type Verb = call | promise | payment | loose_payment | credit_note | dispute

// Amounts are in steps of this, so that an old debt often comes to just $100.
const step = 12_50

// Ash has slipped, Birch does on day 108, and Cedar is too new to rank. The rest have an old debt
// too, Damson's from day 103. Damson's is hidden by the average, Elm is too new to rank, and Fir
// has slipped by so little that a dispute can undo it.
fn story_of(events: [Event]) -> (List<Entry>, List<LoggedCall>) {
  var ledger = ["ash", "birch", "damson", "fir"].flat_map(name => history(0, customer: name))
  ledger = ledger.map(it => Entry { ..it, amount: 1 })
  for at, who in Who.all {
    due = [80, 101, 90, 12, 5, 5][at]
    ledger.push(entry(60, :invoice(due), "A", 20 * step, customer: who.name))
    if at >= 3 {
      ledger.push(entry(60, :invoice(99), "B", 3 * step, customer: who.name))
    }
  }

  for (name, steps) in [("damson", 1000), ("fir", 230)] {
    ledger.push(entry(60, :invoice(99), "Paid", steps * step, customer: name))
    ledger.push(entry(99, :payment, "Paid", steps * step, customer: name))
  }

  var calls = List<LoggedCall>(), day = 100
  for Event { wait, who, verb, amount, days } in events {
    day += wait
    name = who.name.upper_ascii()
    cents = amount * step
    next = Entry { ..entry(day, :payment, "A", cents, customer: who.name), dated: day - days }
    match verb {
      :call => calls.push(called(day, day + 1 + days, customer: name))
      :promise => calls.push(promised(day, cents * 2, day + days, customer: name))
      :payment => ledger.push(next)
      :loose_payment => ledger.push(Entry { ..next, invoice: "" })
      :credit_note => ledger.push(Entry { ..next, kind: :credit_note })
      :dispute => ledger.push(Entry { ..next, kind: :dispute })
    }
  }

  (ledger, calls)
}

test "the promises, the list and who's on hold match the model on every day" (events: List<Event>) {
  set_time_limit(120s)
  (ledger, calls) = story_of(events)
  log = log_of(calls)
  var models = Map<Text, Model>()
  for day in 100..=110 + events.sum(it => it.wait) {
    books = rebuild(ledger, day)
    diary = Diary(log, books)
    undisputed = rebuild(ledger.filter(it => it.kind is not :dispute), day).accounts
    var first = List<(Int, Text)>(), second = List<(Int, Text, Int)>()
    var rest = List<(Int, Int, Text)>(), held = List<Text>(), marked = List<Text>()
    var too_new = List<Text>()
    for place, account in books.accounts {
      name = account.customer
      edit model = models.get_or_insert(name, Model {})
      model.live_through(
        day,
        calls.filter(it => it.recorded == day and it.customer.lower_ascii() == name),
        ledger.filter(it => it.recorded == day and it.customer == name),
      )

      tallies = diary.tallies_for(name)
      expect tallies.map(it => Int(it.paid)) == model.words.map(it => it.paid())
      expect List.filled_by(tallies.size, at => "{state_of(tallies, at, day).label}")
        == model.words.map(it => it.state)

      (overdue, slip) = (to_chase(account, day), habit_of(account, day)?.slip)
      left =
        overdue - model.words.filter(it => it.state == "Waiting").sum(it => it.amount - it.paid())
      oldest = old_debt(account, day, 0)
      old_left = oldest - (overdue - left)
      if overdue > 0 and model.words.last()?.state == "Broken" {
        if model.is_called_since_breaking and day < model.again {
          held.push(name)
        } else {
          first.push((-overdue, name))
        }
      } else if oldest >= 100_00 and (slip else 0) < 7 {
        if old_left < 100_00 or day < model.again {
          held.push(name)
        } else {
          marked.push(name)
          if slip is some(days) and (habit_of(undisputed[place], day)?.slip else 0) >= 7 {
            rest.push((-days, -left, name))
          } else {
            second.push((-old_left, name, left))
          }
        }
      } else if overdue > 0 and (slip else 7) >= 7 {
        if left <= 0 or day < model.again {
          held.push(name)
        } else if slip is some(days) {
          rest.push((-days, -left, name))
        } else {
          too_new.push(name)
        }
      }
    }

    list = CallList(books.accounts, diary)
    expect list.listed.filter(it => it.reason is :old_debt).map(it => it.customer).sorted()
      == marked.sorted()
    expect list.listed.map(it => (it.customer, it.to_chase, it.reason is :broken_promise))
      == first.sorted().map(it => (it.1, -it.0, true))
        + second.sorted().map(it => (it.1, it.2, false))
        + rest.sorted().map(it => (it.2, -it.1, false))
    expect list.held.map(it => it.customer) == held.sorted()
    expect list.too_new.map(it => it.customer) == too_new
  }
}
