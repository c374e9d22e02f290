import ./debt { Debt }
import ./ledger { Cents, Day, Entry }

pub data Reduction { recorded: Day, amount: Cents }

pub type Invoice {
  pub readonly number: Text,
  pub readonly recorded: Day,
  pub readonly due: Day,
  pub readonly amount: Cents,
  pub readonly open: Debt,
  pub readonly reductions: List<Reduction> = [],
}
  claim @open.total == @amount - @reductions.sum(reduction => reduction.amount)

pub fn Invoice.new(entry: Entry, due: Day) -> Invoice {
  Invoice {
    number: entry.invoice,
    recorded: entry.recorded,
    due,
    amount: entry.amount,
    open: Debt { total: entry.amount },
  }
}

// Takes as much of `amount` as is still open, and returns the part that it settled. A credit note
// concedes what's in dispute first, and people pay what they agree with first.
pub fn Invoice.settle(edit self, amount: Cents, is_payment: Bool, recorded: Day) -> Debt {
  taken = min(amount, @open.total)
  left = @open.total - taken
  (part, rest) = if is_payment {
    (@open.part(left, @open.total), @open.part(0, left))
  } else {
    (@open.part(0, taken), @open.part(taken, @open.total))
  }

  @open = rest
  @reductions.push(Reduction { recorded, amount: taken })
  part
}

pub fn Invoice.dispute(edit self, amount: Cents) { @open = @open.with_dispute(amount) }

pub fn Invoice.resolve(edit self, amount: Cents, day: Day) { @open = @open.resolved(amount, day) }

// What was open at the end of an earlier day, going by what had been recorded by then.
pub fn Invoice.open_on(self, day: Day) -> Cents {
  claim result == @was_open(day)

  if day < @recorded { return 0 }
  @amount
    - @reductions.sum(reduction => if reduction.recorded <= day { reduction.amount } else { 0 })
}

// These say the same in a proof's numbers, which can't overflow.
pub spec fn Invoice.was_open(self, day: Int) -> Int {
  if day < @recorded { 0 } else { @amount - @reduced_by(day) }
}

pub spec fn Invoice.reduced_by(self, day: Int) -> Int {
  claim 0 <= result <= @amount - @open.total

  @reductions.sum(it => if it.recorded <= day { it.amount } else { 0 })
}

pub proof fn an_invoice_only_shrinks(invoice: Invoice, earlier: Int, later: Int) {
  require earlier <= later
  claim invoice.reduced_by(earlier) <= invoice.reduced_by(later)
}

// Whether this is the new invoice that `entry` raises, with `taken` off it from its first day.
pub spec fn Invoice.is_raised_by(self, entry: Entry, due: Day, taken: Int) -> Bool {
  (@number, @recorded, @due, @amount) == (entry.invoice, entry.recorded, due, entry.amount)
    and @open.is_unquestioned(entry.amount - taken)
    and @reduced_by(entry.recorded) == taken
}

// Whether this is what `entry` should make of the invoice `before`, as it takes `taken` off it.
pub spec fn Invoice.follows(self, before: Invoice, entry: Entry, taken: Int) -> Bool {
  (@number, @recorded, @due, @amount) == (before.number, before.recorded, before.due, before.amount)
    and @open.follows(before.open, entry, taken)
    and every day: Day {
      @reduced_by(day) == before.reduced_by(day) + if entry.recorded <= day { taken } else { 0 }
    }
}
