// The bands over time, for the timeline.
import ./bands { Band, band_on }
import ./invoice { Invoice }
import ./ledger { Day }

pub data Snapshot { day: Day, bands: [Int; 5] = [0; 5] }

// What's open in this band and all the later ones.
pub fn Snapshot.from_band(self, band: Band) -> Int { @bands[Int(band)..].sum() }

// Returns one for every `step` days from `first`, and then one for `last`.
pub fn snapshots(invoices: [Invoice], first: Day, last: Day, step: Int) -> List<Snapshot> {
  require first <= last and step >= 1

  count = (last - first).ceil_div(step) + 1
  var found = List.filled_by(count, at => Snapshot { day: min(first + at * step, last) })
  for invoice in invoices {
    for at in max(invoice.recorded - first, 0).ceil_div(step)..count {
      day = found[at].day
      open = invoice.open_on(day)
      if open == 0 { break }
      found[at].bands[Int(band_on(day, invoice.due))] += open
    }
  }

  found
}
