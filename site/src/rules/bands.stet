import ./account { Account }
import ./invoice { Invoice }
import ./ledger { Day }

pub table Band | label: Str {
  current      | "Not yet due"
  to_30        | "1–30 days"
  to_60        | "31–60 days"
  to_90        | "61–90 days"
  over_90      | "Over 90 days"
}

// An invoice isn't overdue until the day after it's due.
pub fn band_on(day: Day, due: Day) -> Band {
  claim is_in_band(day - due, result)

  late = day - due
  if late <= 0 { return :current }
  match late {
    1..=30 => :to_30
    31..=60 => :to_60
    61..=90 => :to_90
    else => :over_90
  }
}

// Whether something that's this many days late belongs in the band, going by the band's label.
pub spec fn is_in_band(late: Int, band: Band) -> Bool {
  match band {
    :current => late <= 0
    :to_30 => 1 <= late <= 30
    :to_60 => 31 <= late <= 60
    :to_90 => 61 <= late <= 90
    :over_90 => late > 90
  }
}

// What some accounts owe on one day. `disputed` is a part of the bands, and not a band of its own.
pub type Aging {
  bands: [Int; 5] = [0; 5],
  pub readonly unapplied: Int = 0,
  pub readonly owed: Int = 0,
  pub readonly disputed: Int = 0,
}
  // The bands, less unapplied credits, equal the total owed.
  claim @bands[0] + @bands[1] + @bands[2] + @bands[3] + @bands[4] - @unapplied == @owed

pub fn Aging.in_band(self, band: Band) -> Int { @bands[Int(band)] }

pub fn Aging.overdue(self) -> Int { @bands[1..].sum() }

pub fn Aging.open(self) -> Int { @bands.sum() }

pub spec fn open_in(invoices: [Invoice], day: Day, band: Band) -> Int {
  invoices.sum(invoice => if is_in_band(day - invoice.due, band) { invoice.open.total } else { 0 })
}

// What an invoice had in a band at the end of an earlier day.
pub spec fn held_in(invoice: Invoice, day: Int, band: Band) -> Int {
  if is_in_band(day - invoice.due, band) { invoice.was_open(day) } else { 0 }
}

pub fn age(account: Account, day: Day) -> Aging {
  claim result.owed == account.owed and result.unapplied == account.unapplied
  claim result.disputed == account.invoices.sum(invoice => invoice.open.disputed)

  // Each band has all that's open on its invoices, whether or not that's disputed.
  claim every band: Band { result.in_band(band) == open_in(account.invoices, day, band) }

  var bands = [0; 5], disputed = 0
  for at, invoice in account.invoices {
    // Without this, the claim on Aging takes a long search.
    invariant bands[0] + bands[1] + bands[2] + bands[3] + bands[4]
      == account.invoices[..at].sum(it => it.open.total)

    bands[Int(band_on(day, invoice.due))] += invoice.open.total
    disputed += invoice.open.disputed
  }

  Aging { bands, unapplied: account.unapplied, owed: account.owed, disputed }
}

pub fn combine(agings: [Aging]) -> Aging {
  claim result.owed == agings.sum(aging => aging.owed)
  claim result.unapplied == agings.sum(aging => aging.unapplied)
  claim result.disputed == agings.sum(aging => aging.disputed)
  claim every band: Band {
    result.in_band(band) == agings.sum(aging => aging.in_band(band))
  }

  var total = Aging {}
  for aging in agings { total = total.plus(aging) }
  total
}

fn Aging.plus(self, other: Aging) -> Aging {
  var bands = @bands
  for at in 0..bands.size { bands[at] += other.bands[at] }
  Aging {
    bands,
    unapplied: @unapplied + other.unapplied,
    owed: @owed + other.owed,
    disputed: @disputed + other.disputed,
  }
}
