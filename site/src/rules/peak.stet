// The day on which the most was open.
import ./invoice { Invoice }
import ./ledger { Day }

// What the five bands came to at the end of a day. That counts disputed money, and doesn't take off
// unapplied credits.
pub spec fn total_open(invoices: [Invoice], day: Int) -> Int {
  invoices.sum(invoice => invoice.was_open(day))
}

// Whether no day from `first` to `last` had more open than this one, and no earlier one as much.
pub spec fn is_peak_day(day: Int, invoices: [Invoice], first: Int, last: Int) -> Bool {
  most = total_open(invoices, day)
  first <= day <= last
    and (every other in first..=last { total_open(invoices, other) <= most })
    and every earlier in first..day { total_open(invoices, earlier) < most }
}

// It keeps a running total of each day's change, since asking every invoice about every day would
// be too slow for the handle.
pub fn peak_day(invoices: [Invoice], first: Day, last: Day) -> Day {
  require first <= last
  claim is_peak_day(result, invoices, first, last)

  var changes = List.filled(last - first + 1, 0)
  for done, invoice in invoices {
    invariant every at in 0..changes.size {
      changes[..at + 1].sum() == total_open(invoices[..done], first + at)
    }

    add_changes(edit changes, invoice, first)
  }

  var peak = first, most = changes[0], open = 0
  for at, change in changes {
    invariant open == changes[..at].sum() and most == total_open(invoices, peak)
    invariant is_peak_day(peak, invoices, first, first + max(at - 1, 0))

    open += change
    prove open == total_open(invoices, first + at)
    if open > most { (peak, most) = (first + at, open) }
  }

  peak
}

// `changes` has an item for each day from `first`, which also takes in all that happened earlier.
fn add_changes(edit changes: List<Int>, invoice: Invoice, first: Day) {
  claim changes.size == old changes.size
  claim every at in 0..changes.size {
    changes[..at + 1].sum() == (old changes)[..at + 1].sum() + invoice.was_open(first + at)
  }

  start = max(invoice.recorded - first, 0)
  add_change(edit changes, start, invoice.amount)
  for reduction in invoice.reductions {
    add_change(edit changes, max(reduction.recorded - first, start), -reduction.amount)
  }
}

fn add_change(edit changes: List<Int>, from: Int, cents: Int) {
  claim changes.size == old changes.size
  claim every at in 0..changes.size {
    changes[..at + 1].sum() == (old changes)[..at + 1].sum() + if at < from { 0 } else { cents }
  }

  if from < changes.size { changes[from] += cents }
}
