// The steps that the claims in history.stet rest on.
part of history

spec fn adds_up(found: Snapshot, invoices: [Invoice]) -> Bool {
  total = total_open(invoices, found.day)
  found.bands[0..].sum() == total and every band: Band { found.bands[Int(band)..].sum() <= total }
}

proof fn the_bands_add_up(found: Snapshot, invoices: [Invoice]) {
  require every band: Band {
    found.bands[Int(band)] == invoices.sum(it => held_in(it, found.day, band))
  }

  claim adds_up(found, invoices)

  each_cent_is_in_one_band(invoices, found.day)
}

spec fn held_by(invoices: [Invoice], day: Day, band: Band) -> Int {
  claim result >= 0

  invoices.sum(it => held_in(it, day, band))
}

pub proof fn each_cent_is_in_one_band(invoices: [Invoice], day: Day) {
  claim total_open(invoices, day)
    == held_by(invoices, day, :current)
      + held_by(invoices, day, :to_30)
      + held_by(invoices, day, :to_60)
      + held_by(invoices, day, :to_90)
      + held_by(invoices, day, :over_90)

  if invoices.size > 0 { each_cent_is_in_one_band(invoices[..invoices.size - 1], day) }
}
