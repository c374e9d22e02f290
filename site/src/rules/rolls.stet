// How balances moved from one band to the next.
import ./bands { Band, band_on, held_in, is_in_band }
import ./invoice { Invoice, an_invoice_only_shrinks }
import ./ledger { Cents, Day }

part proofs/rolls

// A period is as long as a band is wide, so unpaid overdue money moves along exactly one band.
pub const period_days = 30

// What became of one band over one period. `cleared` was paid or credited, `rolled` went on to the
// next band, `arrived` came from the band before, and `added` is open on newly recorded invoices.
pub type Roll {
  pub readonly band: Band,
  pub readonly opening: Int,
  pub readonly cleared: Int,
  pub readonly stayed: Int,
  pub readonly rolled: Int,
  pub readonly arrived: Int,
  pub readonly added: Int,
  pub readonly closing: Int,
}
  // Every cent that a band began with went somewhere, and all that it ends with came from
  // somewhere.
  claim @opening == @cleared + @stayed + @rolled
  claim @closing == @stayed + @arrived + @added

// The percentage of the opening balance that rolled on, to the nearest whole number.
pub fn Roll.rate(self) -> Int? {
  if @opening <= 0 or @band == :over_90 { return none }
  (@rolled * 200 + @opening) / (@opening * 2)
}

pub type Period { pub readonly start: Day, pub readonly end: Day, pub readonly rolls: List<Roll> }
  claim @end == @start + period_days
  // There's a roll for each band, in order.
  claim @rolls.size == 5 and every at, it in @rolls { Int(it.band) == at }
  // The chart draws what rolled as going to the next band, so that's where all of it has to arrive.
  claim @rolls[0].arrived == 0 and @rolls[4].rolled == 0
  claim every at in 1..5 { @rolls[at].arrived == @rolls[at - 1].rolled }

// Where one invoice stood at the two ends of a period.
data Move { from: Band, to: Band, before: Cents, after: Cents }

// Returns the `count` periods that end on `day`, oldest first. If there's a `band`, they follow
// just the invoices that were open in it at the start or the end of some period.
pub fn periods(invoices: [Invoice], day: Day, count: Size, band: Band?) -> List<Period> {
  claim result.size == count
  claim every at, it in result { it.start == day - (count - at) * period_days }
  claim every it in result {
    it.is_about(ever_open_in(invoices, chart_days(day, count), band))
  }

  // Following only some invoices loses nothing from the chosen band, or from any if there's none.
  claim every it in result { it.has_all_of(invoices, band) }

  days = List.filled_by(count + 1, at => day - (count - at) * period_days)
  followed = follow(invoices, days, band)
  found = List.filled_by(count, at => period(followed, days[at]))

  prove every at, it in found { it.has_all_of(invoices, band) } by {
    following_loses_nothing(it, invoices, days, at, band)
  }

  found
}

fn follow(invoices: [Invoice], days: [Day], band: Band?) -> List<Invoice> {
  claim identical(result, ever_open_in(invoices, days, band))

  invoices.filter(invoice => days.any(on => is_open_in(invoice, on, band)))
}

fn is_open_in(invoice: Invoice, day: Day, band: Band?) -> Bool {
  claim result == was_open_in(invoice, day, band)

  invoice.open_on(day) > 0 and (band is none or band == band_on(day, invoice.due))
}

fn period(invoices: [Invoice], start: Day) -> Period {
  claim result.start == start and result.is_about(invoices)

  end = start + period_days
  moves = invoices.map(invoice => Move {
    from: band_on(start, invoice.due),
    to: band_on(end, invoice.due),
    before: invoice.open_on(start),
    after: invoice.open_on(end),
  })

  rolls = Band.all.map(band => roll(moves, band))
  proof {
    // All that leaves a band arrives in the next, since it can't get any further.
    prove every at, it in moves { 0 <= Int(it.to) - Int(it.from) <= 1 } by {
      // A period is no longer than a band is wide.
      no_band_is_skipped(invoices[at].due, start, end)
    }

    what_rolls_arrives(rolls, moves)
    prove every it in rolls { it.is_about(invoices, start, end) } by {
      moves_give_figures(it, moves, invoices, start, end)
    }
  }

  Period { start, end, rolls }
}

fn roll(moves: [Move], band: Band) -> Roll {
  claim result.band == band and result.adds_up(moves)

  var opening = 0, cleared = 0, stayed = 0, rolled = 0, arrived = 0, added = 0, closing = 0
  for move in moves {
    is_new = move.before == 0
    if move.from == band and not is_new {
      opening += move.before
      cleared += move.before - move.after
      if move.to == band { stayed += move.after } else { rolled += move.after }
    }

    if move.to == band {
      closing += move.after
      if is_new { added += move.after } else if move.from != band { arrived += move.after }
    }
  }

  Roll { band, opening, cleared, stayed, rolled, arrived, added, closing }
}

spec fn chart_days(day: Int, count: Int) -> [Int] {
  range_list(0, count + 1).map(at => day - (count - at) * period_days)
}

spec fn ever_open_in(invoices: [Invoice], days: [Int], band: Band?) -> [Invoice] {
  invoices.filter(invoice => days.any(day => was_open_in(invoice, day, band)))
}

spec fn was_open_in(invoice: Invoice, day: Int, band: Band?) -> Bool {
  (if band is some(chosen) { held_in(invoice, day, chosen) } else { invoice.was_open(day) }) > 0
}

spec fn Period.is_about(self, invoices: [Invoice]) -> Bool {
  every it in @rolls { it.is_about(invoices, @start, @end) }
}

spec fn Period.has_all_of(self, invoices: [Invoice], band: Band?) -> Bool {
  every it in @rolls {
    if band is none or band == it.band { it.is_about(invoices, @start, @end) }
  }
}

// A roll opens and closes with what the invoices had in its band on its two days. What's cleared
// came off those that it opened with, and what's added is on those that were recorded since.
spec fn Roll.is_about(self, invoices: [Invoice], start: Int, end: Int) -> Bool {
  @opening == invoices.sum(it => held_in(it, start, @band))
    and @closing == invoices.sum(it => held_in(it, end, @band))
    and @cleared == invoices.sum(it => cleared_from(it, start, end, @band))
    and @added == invoices.sum(it => if it.recorded > start { held_in(it, end, @band) } else { 0 })
}

spec fn cleared_from(invoice: Invoice, start: Int, end: Int, band: Band) -> Int {
  if held_in(invoice, start, band) > 0 {
    invoice.was_open(start) - invoice.was_open(end)
  } else {
    0
  }
}

// In one period, no invoice gets further than the next band.
pub proof fn no_band_is_skipped(due: Day, start: Day, end: Day) {
  require end == start + period_days
  claim 0 <= Int(band_on(end, due)) - Int(band_on(start, due)) <= 1
}
