// Invents a ledger, by playing out each invoice from its order to its last payment.
import random { Rng }
import ../rules/ledger { Cents, Day, Entry, Kind }
import ./cast { Payer, payers }

const days_covered = 546

const complaints: List<Text> = [
  "Short delivery",
  "Damaged in transit",
  "Price differs from the quote",
  "No purchase order",
]

// The same seed and last day always give the same ledger.
pub fn invent_ledger(seed: Int, last: Day) -> List<Entry> {
  var rng = random.new(seed), orders = List<(Day, Payer)>()
  for payer in payers(edit rng, last - days_covered, last) {
    var day = payer.joined
    while day <= last {
      orders.push((working_day(day), payer))
      day += payer.days_between_orders + rng.between(-4, 4)
    }
  }

  var entries = List<Entry>()
  for at, (issued, payer) in orders.sorted_by(order => order.0) {
    var story = Story { rng: random.stream(seed, at), payer, number: "INV-{1001 + at}" }
    story.play(issued)
    entries.extend(story.entries)
  }

  entries.filter(entry => entry.recorded <= last).sorted_by(entry => entry.recorded)
}

// Moves a Saturday or a Sunday on to Monday. Day 0 was a Thursday.
fn working_day(day: Day) -> Day {
  match day.floor_mod(7) {
    2 => day + 2
    3 => day + 1
    else => day
  }
}

// The entries of one invoice.
type Story { rng: Rng, payer: Payer, number: Text, entries: List<Entry> = [] }

fn Story.play(edit self, issued: Day) {
  due = issued + @payer.terms
  var open: Cents = @rng.between(@payer.typical_order / 3, @payer.typical_order * 2)
  var pay_day = max(due + @payer.delay_on(due) + @rng.between(-4, 4), issued + 7)
  @add(issued, :invoice(due), open)

  if @rng.chance(@payer.dispute_chance) {
    disputed = if @rng.chance(0.5) { open } else { @share(open, 20, 60) }
    @dispute(issued + @rng.between(2, 6), disputed)
    open -= disputed
  } else if @rng.chance(0.06) {
    returned = @share(open, 5, 25)
    @add(issued + @rng.between(2, 6), :credit_note, returned, note: "Goods returned")
    open -= returned
  }

  // A customer who's short of cash is likelier to pay in parts.
  if @rng.chance(if @payer.delay_on(due) > @payer.usual_delay { 0.35 } else { 0.08 }) {
    part = @share(open, 30, 70)
    @pay(pay_day, part, note: "Part payment")
    open -= part
    pay_day += @rng.between(4, 14)
  }

  @pay(pay_day, open)
}

fn Story.dispute(edit self, day: Day, amount: Cents) {
  ended = day + @rng.between(35, 170)
  conceded = if @rng.chance(0.6) { @share(amount, 30, 100) } else { 0 }
  complaint = complaints[@rng.below(complaints.size)]
  @add(day, :dispute, amount, note: complaint)
  if conceded > 0 { @add(ended, :credit_note, conceded, note: complaint) }
  @add(ended, :resolution, 0)
  @pay(ended + @rng.between(3, 7), amount - conceded)
}

// A payment takes a while to reach the books. Some come with no invoice number, and those wait as
// unapplied credit until somebody matches them.
fn Story.pay(edit self, day: Day, amount: Cents, note: Str = "") {
  if amount == 0 { return }
  var payment = @entry(day, :payment, amount, note)
  payment.recorded = working_day(payment.dated + @rng.below(3))
  if @rng.chance(0.94) { return @entries.push(payment) }

  matched = working_day(payment.recorded + @rng.between(4, 14))
  @entries.push(Entry { ..payment, invoice: "", note: "No remittance advice" })
  @entries.push(Entry { ..payment, kind: :allocation, recorded: matched })
}

fn Story.share(edit self, amount: Cents, least_percent: Int, most_percent: Int) -> Cents {
  amount * @rng.between(least_percent, most_percent) / 100
}

fn Story.add(edit self, day: Day, kind: Kind, amount: Cents, note: Str = "") {
  @entries.push(@entry(day, kind, amount, note))
}

fn Story.entry(self, day: Day, kind: Kind, amount: Cents, note: Str) -> Entry {
  dated = working_day(day)
  (customer, region) = (@payer.name, @payer.region)
  Entry { recorded: dated, dated, customer, region, kind, invoice: @number, amount, note }
}
