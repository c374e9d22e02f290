// The day on which the most was open.
import ./invoice { Invoice }
import ./ledger { Day }

// What the five bands came to at the end of a day. That counts disputed money, and doesn't take off
// unapplied credits.
pub spec fn total_open(invoices: [Invoice], day: Int) -> Int {
  invoices.sum(invoice => invoice.was_open(day))
}

// Whether no day from `first` to `last` had more open than this one, and no earlier one as much.
pub spec fn is_peak_day(day: Int, invoices: [Invoice], first: Int, last: Int) -> Bool {
  most = total_open(invoices, day)
  first <= day <= last
    and (every other in first..=last { total_open(invoices, other) <= most })
    and every earlier in first..day { total_open(invoices, earlier) < most }
}
