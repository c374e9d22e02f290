// How balances moved from one band to the next.
import ./bands { Band, band_on }
import ./invoice { Invoice }
import ./ledger { Cents, Day }

// A period is as long as a band is wide, so unpaid overdue money moves along exactly one band.
pub const period_days = 30

// What became of one band over one period. `cleared` was paid or credited, `rolled` went on to the
// next band, `arrived` came from the band before, and `added` is open on newly recorded invoices.
pub type Roll {
  pub readonly band: Band,
  pub readonly opening: Int,
  pub readonly cleared: Int,
  pub readonly stayed: Int,
  pub readonly rolled: Int,
  pub readonly arrived: Int,
  pub readonly added: Int,
  pub readonly closing: Int,
}
  // Every cent that a band began with went somewhere, and all that it ends with came from
  // somewhere.
  claim @opening == @cleared + @stayed + @rolled
  claim @closing == @stayed + @arrived + @added

// The percentage of the opening balance that rolled on, to the nearest whole number.
pub fn Roll.rate(self) -> Int? {
  if @opening <= 0 or @band == :over_90 { return none }
  (@rolled * 200 + @opening) / (@opening * 2)
}

// `rolls` has one for each band, in order.
pub data Period { start: Day, end: Day, rolls: List<Roll> }

// Where one invoice stood at the two ends of a period.
data Move { from: Band, to: Band, before: Cents, after: Cents }

// Returns the `count` periods that end on `day`, oldest first. If there's a `band`, they follow
// just the invoices that were open in it at the start or the end of some period.
pub fn periods(invoices: [Invoice], day: Day, count: Size, band: Band?) -> List<Period> {
  days = List.filled_by(count + 1, at => day - (count - at) * period_days)
  followed = invoices.filter(invoice => days.any(on => is_open_in(invoice, on, band)))
  List.filled_by(count, at => period(followed, days[at]))
}

fn is_open_in(invoice: Invoice, day: Day, band: Band?) -> Bool {
  invoice.open_on(day) > 0 and (band is none or band == band_on(day, invoice.due))
}

fn period(invoices: [Invoice], start: Day) -> Period {
  end = start + period_days
  moves = invoices.map(invoice => Move {
    from: band_on(start, invoice.due),
    to: band_on(end, invoice.due),
    before: invoice.open_on(start),
    after: invoice.open_on(end),
  })

  Period { start, end, rolls: Band.all.map(band => roll(moves, band)) }
}

fn roll(moves: [Move], band: Band) -> Roll {
  var opening = 0, cleared = 0, stayed = 0, rolled = 0, arrived = 0, added = 0, closing = 0
  for move in moves {
    is_new = move.before == 0
    if move.from == band and not is_new {
      opening += move.before
      cleared += move.before - move.after
      if move.to == band { stayed += move.after } else { rolled += move.after }
    }

    if move.to == band {
      closing += move.after
      if is_new { added += move.after } else if move.from != band { arrived += move.after }
    }
  }

  Roll { band, opening, cleared, stayed, rolled, arrived, added, closing }
}

// The chart draws what rolled as going to the next band, so it mustn't be able to go anywhere else.
pub proof fn no_band_is_skipped(due: Day, start: Day, end: Day) {
  require end == start + period_days
  claim 0 <= Int(band_on(end, due)) - Int(band_on(start, due)) <= 1
}
