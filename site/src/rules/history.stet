// The bands over time, for the timeline.
import ./bands { Band, band_on, held_in }
import ./invoice { Invoice }
import ./ledger { Day }
import ./peak { is_peak_day, peak_day, total_open }

part proofs/history

pub data Snapshot { day: Day, bands: [Int; 5] = [0; 5] }

// What's open in this band and all the later ones.
pub fn Snapshot.from_band(self, band: Band) -> Int { @bands[Int(band)..].sum() }

// All that the timeline draws. Its heights are shares of the peak.
pub data History { snapshots: List<Snapshot>, peak: Snapshot }

pub fn history_of(invoices: [Invoice], first: Day, last: Day, step: Int) -> History {
  require first <= last and step >= 1

  // The peak is what was open on its day, and the step has no say in which day that is.
  claim is_peak_day(result.peak.day, invoices, first, last)
  claim result.peak.from_band(:current) == total_open(invoices, result.peak.day)

  // The outline reaches the peak, and no band is drawn past it.
  claim result.snapshots.has(result.peak)
  claim every found in result.snapshots, band: Band {
    found.from_band(band) <= result.peak.from_band(:current)
  }

  // It runs from `first` to `last` without turning back, and has the true bands at each corner.
  claim runs_between(result.snapshots, first, last)
  claim every found in result.snapshots, band: Band {
    found.bands[Int(band)] == invoices.sum(it => held_in(it, found.day, band))
  }

  day = peak_day(invoices, first, last)
  peak = snapshots(invoices, day, day, 1)[0]
  spaced = snapshots(invoices, first, last, step)
  drawn = with_snapshot(spaced, peak)
  prove every found in drawn { adds_up(found, invoices) } by { the_bands_add_up(found, invoices) }
  History { snapshots: drawn, peak }
}

// Puts it in its place by date, instead of any that the day already has.
fn with_snapshot(found: [Snapshot], extra: Snapshot) -> List<Snapshot> {
  claim every first: Day, last: Day {
    if runs_between(found, first, last) and first <= extra.day <= last {
      runs_between(result, first, last)
    }
  }

  found.filter(it => it.day < extra.day) + [extra] + found.filter(it => it.day > extra.day)
}

spec fn runs_between(found: [Snapshot], first: Day, last: Day) -> Bool {
  found.first()?.day == first and found.last()?.day == last and every later in 0..found.size {
    every earlier in 0..later { found[earlier].day < found[later].day }
  }
}

// Returns one for every `step` days from `first`, and then one for `last`.
fn snapshots(invoices: [Invoice], first: Day, last: Day, step: Int) -> List<Snapshot> {
  require first <= last and step >= 1
  claim result.size > 0 and result[result.size - 1].day == last
  claim are_spaced(result, first, last, step)
  claim runs_between(result, first, last)
  claim every found in result, band: Band {
    found.bands[Int(band)] == invoices.sum(it => held_in(it, found.day, band))
  }

  count = (last - first).ceil_div(step) + 1
  var found = List.filled_by(count, at => Snapshot { day: min(first + at * step, last) })
  for done, invoice in invoices {
    invariant every it in found, band: Band {
      it.bands[Int(band)] == invoices[..done].sum(own => held_in(own, it.day, band))
    }

    add_invoice(edit found, invoice, first, last, step)
  }

  found
}

// It visits just the snapshots from when the invoice was recorded until it was settled.
fn add_invoice(edit found: List<Snapshot>, invoice: Invoice, first: Day, last: Day, step: Int) {
  proved require step >= 1 and are_spaced(found, first, last, step)
  claim found.size == old found.size
  claim every at in 0..found.size { found[at].adds(invoice, (old found)[at]) }

  start = min(max(invoice.recorded - first, 0).ceil_div(step), found.size)
  for at in start..found.size {
    day = found[at].day
    open = invoice.open_on(day)
    if open == 0 { break }

    found[at].bands[Int(band_on(day, invoice.due))] += open
  }
}

spec fn are_spaced(found: [Snapshot], first: Day, last: Day, step: Int) -> Bool {
  every at, it in found { it.day == min(first + at * step, last) }
}

spec fn Snapshot.adds(self, invoice: Invoice, before: Snapshot) -> Bool {
  @day == before.day and every band: Band {
    @bands[Int(band)] == before.bands[Int(band)] + held_in(invoice, @day, band)
  }
}
