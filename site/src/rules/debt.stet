import ./ledger { Cents, Day, Entry }

// An amount on an invoice, in up to three parts. One is in dispute, one was released from a dispute
// on `released_on`, and the rest has never been questioned.
pub data Debt { total: Cents, disputed: Cents = 0, released: Cents = 0, released_on: Day = 0 }
  where disputed <= total - released

pub fn Debt.undisputed(self) -> Cents { @total - @disputed }

pub fn Debt.unquestioned(self) -> Cents { @total - @disputed - @released }

// Returns the part that a payment covers. People pay what they agree with first.
pub fn Debt.paid_by(self, amount: Cents) -> Debt {
  claim result.total == min(amount, @total)
  claim if amount <= @undisputed() { result.disputed == 0 }

  total = min(amount, @total)
  disputed = max(total - @undisputed(), 0)
  Debt { ..self, total, disputed, released: max(total - disputed - @unquestioned(), 0) }
}

// Returns the part that a credit note covers. It concedes what's in dispute first.
pub fn Debt.credited_by(self, amount: Cents) -> Debt {
  claim result.total == min(amount, @total)
  claim result.disputed == min(amount, @disputed)

  total = min(amount, @total)
  disputed = min(total, @disputed)
  Debt { ..self, total, disputed, released: min(total - disputed, @released) }
}

pub fn Debt.without(self, part: Debt) -> Debt {
  require part.disputed <= @disputed and part.released <= @released
  require part.unquestioned() <= @unquestioned()

  Debt {
    ..self,
    total: @total - part.total,
    disputed: @disputed - part.disputed,
    released: @released - part.released,
  }
}

// A second dispute is taken to be about the same money as the first, as far as that goes.
pub fn Debt.with_dispute(self, amount: Cents) -> Debt {
  claim result.total == @total
  claim result.disputed == min(@disputed + amount, @total)

  added = min(amount, @undisputed())
  Debt { ..self, disputed: @disputed + added, released: max(@released - added, 0) }
}

// A backdated resolution mustn't wind back the clock for money that was released before.
pub fn Debt.resolved(self, day: Day) -> Debt {
  claim result.total == @total and result.disputed == 0

  if @disputed == 0 { return self }
  Debt { total: @total, released: @released + @disputed, released_on: max(day, @released_on) }
}

// Whether this is what `entry` should make of the debt `before`, as it takes `taken` off it.
pub spec fn Debt.follows(self, before: Debt, entry: Entry, taken: Int) -> Bool {
  disputed = match entry.kind {
    :credit_note => max(before.disputed - taken, 0)
    :dispute => min(before.disputed + entry.amount, @total)
    :resolution => 0
    else => min(before.disputed, @total)
  }

  unquestioned = match entry.kind {
    :payment | :allocation => max(before.unquestioned() - taken, 0)
    else => min(before.unquestioned(), @undisputed())
  }

  is_released = entry.kind is :resolution and before.disputed > 0
  @total == before.total - taken
    and @disputed == disputed
    and @unquestioned() == unquestioned
    and @released_on
      == if is_released { max(before.released_on, entry.dated) } else { before.released_on }
}

// Whether this is the same debt as `other`, but with as much or more of it in dispute, as much or
// more of it ever questioned, and released no sooner.
pub spec fn Debt.is_more_disputed_than(self, other: Debt) -> Bool {
  @total == other.total
    and @disputed >= other.disputed
    and @unquestioned() <= other.unquestioned()
    and @released_on >= other.released_on
}
