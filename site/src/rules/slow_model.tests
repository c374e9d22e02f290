// README.md's decisions about the usual delay, the slip and what's to chase, worked out a cent at a
// time. It shares no code with the rules, so that a mistake in one shows up against the other.
import ./books { rebuild }
import ./examples { entry, history }
import ./habit { Habit, habit_of }
import ./ledger { Cents, Day, Entry, Kind }
import ./outcome { old_debt, to_chase }

data Cent { invoice: Text, due: Day, is_disputed: Bool = false, released_on: Day = Int.min_value() }
data Paid { source: Int, on: Day, cents: List<Cent> }

// `unapplied` has an item for each cent, which is the place in `received` of the entry it came
// with, as a `source` is.
type Model {
  open: List<Cent> = [],
  paid: List<Paid> = [],
  received: List<Entry> = [],
  unapplied: List<Int> = [],
  allocated: List<Cents> = [],
}

fn Cent.slip(self, usual: Int, day: Day) -> Int {
  if @is_disputed { 0 } else { max(day - max(@due + usual, @released_on), 0) }
}

fn Model.record_day(edit self, entries: [Entry]) {
  for next in entries.filter(it => it.kind is :invoice(_)) { @record(next) }
  for next in entries.filter(it => it.kind is not (:invoice(_) | :allocation)) { @record(next) }
  for next in entries.filter(it => it.kind is :allocation) { @record(next) }
}

fn Model.record(edit self, next: Entry) {
  @open.sort_by(cent => (cent.is_disputed, cent.released_on))
  match next.kind {
    :invoice(due) => {
      @open += List.filled(next.amount, Cent { invoice: next.invoice, due })
      for source in 0..@received.size {
        if @received[source].invoice == next.invoice {
          _ = @apply(source, next.invoice, next.amount)
        }
      }
    }
    :payment | :credit_note => {
      @unapplied += List.filled(next.amount, @received.size)
      @received.push(next)
      _ = @apply(@received.size - 1, next.invoice, next.amount)
    }
    :allocation => @allocate(next)
    :dispute => for _ in 0..next.amount {
      at = @open.find_last_where(it => it.invoice == next.invoice and not it.is_disputed) else break
      @open[at].is_disputed = true
    }
    :resolution => @resolve(next)
  }
}

// Each disputed cent was in dispute until the resolution's date, whether or not it ends there.
fn Model.resolve(edit self, next: Entry) {
  var ended = 0
  for edit cent in @open {
    if cent.invoice != next.invoice or not cent.is_disputed { continue }
    cent.released_on = max(cent.released_on, next.dated)
    if next.amount == 0 or ended < next.amount {
      cent.is_disputed = false
      ended += 1
    }
  }
}

fn Model.allocate(edit self, next: Entry) {
  var left = min(next.amount, min(@unapplied.size, @open.count(it => it.invoice == next.invoice)))
  @allocated.push(left)
  while left > 0 {
    likeliest = @unapplied.sorted_by(
      at => (@received[at].dated != next.dated, @unapplied.count(it => it == at) != left, at)
    )
    left -= @apply(likeliest[0], next.invoice, left)
  }
}

// Puts up to `most` of one entry's unapplied cents toward an invoice, and returns how many went.
fn Model.apply(edit self, source: Int, invoice: Str, most: Int) -> Int {
  (kind, dated) = (@received[source].kind, @received[source].dated)
  var cents = List<Cent>()
  for _ in 0..most {
    waiting = @unapplied.find(source) else break
    owing = if kind is :credit_note {
      @open.find_last_where(it => it.invoice == invoice)
    } else {
      @open.find_where(it => it.invoice == invoice)
    }

    cents.push(@open.remove(owing else break))
    _ = @unapplied.remove(waiting)
  }

  if kind is :payment and not cents.is_empty() { @paid.push(Paid { source, on: dated, cents }) }
  cents.size
}

// A payment is as late as the last whole day that its average cent reached.
fn Model.delays(self, day: Day) -> List<Int> {
  var delays = List<Int>()
  for source, payment in @received {
    cents = @paid.filter(it => it.source == source).flat_map(it => it.cents)
    if cents.is_empty() or day - payment.dated < 60 { continue }
    lates = cents.map(cent => payment.dated - cent.due)
    var late = lates.max() else panic("it has cents")
    while late * lates.size > lates.sum() { late -= 1 }
    delays.push(late)
  }

  delays
}

fn Model.habit(self, day: Day) -> Habit? {
  delays = @delays(day).sorted()
  if delays.size < 5 { return none }
  usual = delays[delays.size / 2]
  recent = @paid.filter(it => day - it.on < 60)
  slips = recent.flat_map(it => it.cents.map(cent => cent.slip(usual, it.on)))
    + @open.filter(cent => cent.due + usual < day).map(cent => cent.slip(usual, day))
  Habit { usual, slip: if slips.is_empty() { 0 } else { slips.sum() / slips.size } }
}

fn Model.to_chase(self, day: Day) -> Int {
  max(@open.count(cent => cent.due < day and not cent.is_disputed) - @unapplied.size, 0)
}

// Each cent that's unapplied or promised covers the oldest that's left.
fn Model.old_debt(self, day: Day, promised: Cents) -> Int {
  chased = @open.filter(cent => cent.due < day and not cent.is_disputed).sorted_by(cent => cent.due)
  chased[min(@unapplied.size + promised, chased.size)..].count(cent => day - cent.due >= 91)
}

// A generated entry, about one of three small invoices or about none, so that each has a long
// story.
data Event { wait: Weeks, lag: Weeks, verb: Verb, invoice: Named, amount: Amount }
type Weeks = Int where 0 <= it <= 3
type Amount = Int where 0 <= it <= 12
type Named = older | newer | awaited | unknown

table Verb    | kind: Kind {
  payment     | :payment
  credit_note | :credit_note
  allocation  | :allocation
  dispute     | :dispute
  resolution  | :resolution
}

test "the usual delay, the slip and what's to chase match the model" (
  events: List<Event>,
  wait_for_invoice: Weeks,
  promised: Amount,
) {
  set_time_limit(120s)
  var ledger = history(each(-3, 10)).map(it => Entry { ..it, amount: 1 })
    + [entry(90, :invoice(105), "older", 20), entry(90, :invoice(150), "newer", 30)]
  var day = 100
  for event in events {
    day += event.wait * 7
    next = entry(day, event.verb.kind, event.invoice.name, event.amount)
    ledger.push(Entry { ..next, dated: day - event.lag * 7 })
  }

  // The third invoice comes partway through, so that money can name it too soon.
  billed = 100 + (day - 100) * wait_for_invoice / 3
  ledger.push(entry(billed, :invoice(billed + 10), "awaited", 12))

  for chosen in [(100 + day) / 2, day, day + 25, day + 60, 195, 196, day + 141] {
    var model = Model {}
    for today in 0..=chosen { model.record_day(ledger.filter(it => it.recorded == today)) }
    account = rebuild(ledger, chosen).accounts[0]
    expect habit_of(account, chosen) == model.habit(chosen)
    expect to_chase(account, chosen) == model.to_chase(chosen)
    expect old_debt(account, chosen, promised) == model.old_debt(chosen, promised)
    expect account.unapplied == model.unapplied.size and account.allocated == model.allocated
    expect account.payment_parts.map(it => (it.invoice, it.paid_on, Int(it.paid.total)))
      == model.paid.map(it => (it.cents[0].invoice, it.on, it.cents.size))
  }
}

// A payment that has to wait, and how much is then allocated to each of three invoices.
data Split { wait: Weeks, amount: Amount, is_early: Bool, shares: (Amount, Amount, Amount) }

// With no other history, every payment decides whether there's a usual delay, or what it is.
test "payments that are split among invoices give the model's usual delay" (splits: List<Split>) {
  set_time_limit(120s)
  var ledger: List<Entry> = [
    entry(90, :invoice(105), "older", 200), entry(90, :invoice(150), "newer", 200),
  ]
  var day = 100
  for Split { wait, amount, is_early, shares } in splits {
    day += wait
    ledger.push(entry(day, :payment, if is_early { "awaited" } else { "" }, amount * 2))
    ledger.push(entry(day, :allocation, "older", shares.0))
    ledger.push(entry(day + 1, :allocation, "newer", shares.1))
    if day >= 110 { ledger.push(entry(day, :allocation, "awaited", shares.2)) }
  }

  ledger.push(entry(110, :invoice(121), "awaited", 200))
  var model = Model {}
  for today in 90..=day + 60 {
    model.record_day(ledger.filter(it => it.recorded == today))
    if today < 160 { continue }
    expect habit_of(rebuild(ledger, today).accounts[0], today) == model.habit(today)
  }
}
