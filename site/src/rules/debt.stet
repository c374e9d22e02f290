import ./ledger { Cents, Day, Entry }

// A debt's first `cents` were in dispute until this day, when some or all of them were released.
pub data Release { cents: Cents, on: Day }

// An amount on an invoice, as a row of cents. A dispute is always about the front of the row, so a
// second one is about the same money as the first, as far as that goes.
pub data Debt { total: Cents, disputed: Cents = 0, releases: List<Release> = [] }
  where disputed <= total and releases.all(release => release.cents <= total)

pub fn Debt.undisputed(self) -> Cents { @total - @disputed }

pub fn Debt.was_questioned(self) -> Bool { @disputed > 0 or @releases.any(it => it.cents > 0) }

// Returns the cents between two places in the row.
pub fn Debt.part(self, from: Cents, to: Cents) -> Debt {
  require from <= to <= @total
  claim result.total == to - from and result.is_part_of(self, from)

  total = to - from
  Debt {
    total,
    disputed: (@disputed - from).clamp(0, total),
    releases: @releases.map(it => Release { ..it, cents: (it.cents - from).clamp(0, total) }),
  }
}

pub fn Debt.with_dispute(take self, amount: Cents) -> Debt {
  claim result.total == @total
  claim result.disputed == min(@disputed + amount, @total)

  Debt { ..self, disputed: @disputed + min(amount, @undisputed()) }
}

// An amount of 0 ends the whole dispute. The release covers the cents that stay disputed too, so a
// later resolution can't start their clock on a day when this one says that they were in dispute.
pub fn Debt.resolved(take self, amount: Cents, day: Day) -> Debt {
  claim result.total == @total
  claim result.disputed == if amount == 0 { 0 } else { max(@disputed - amount, 0) }

  if @disputed == 0 { return self }
  left = if amount == 0 { 0 } else { max(@disputed - amount, 0) }
  Debt {
    total: @total,
    disputed: left,
    releases: @releases + [Release { cents: @disputed, on: day }],
  }
}

// Each cent, times the days from when it was expected until `day`. Disputed money counts for
// nothing, and the clock for released money starts no earlier than the end of its own dispute.
pub fn Debt.overrun(self, expected: Day, day: Day) -> Int {
  claim result == @day_by_day(expected, day)
  claim 0 <= result <= @undisputed() * max(day - expected, 0)

  var done = expected, cent_days = 0
  while done < day {
    invariant expected <= done <= max(day, expected) and cent_days == @day_by_day(expected, done)

    // The same cents are excused on each day until the next release.
    var until = day, excused = @disputed
    for release in @releases {
      if release.on <= done { continue }
      until = min(until, release.on)
      excused = max(excused, release.cents)
    }

    proof equal_days_multiply(self, expected, done, until, excused)
    cent_days += (@total - excused) * (until - done)
    done = until
  }

  cent_days
}

// Adds up, for each day after `expected`, the cents that no dispute excuses on that day.
pub spec fn Debt.day_by_day(self, expected: Int, day: Int) -> Int {
  decreases day - expected

  if day <= expected { return 0 }
  @day_by_day(expected, day - 1) + @total - max(@disputed, @released_since(day))
}

proof fn equal_days_multiply(debt: Debt, expected: Int, from: Int, to: Int, excused: Int) {
  require expected <= from <= to
  require every day in from + 1..=to { max(debt.disputed, debt.released_since(day)) == excused }
  decreases to - from
  claim debt.day_by_day(expected, to)
    == debt.day_by_day(expected, from) + (debt.total - excused) * (to - from)

  if from < to { equal_days_multiply(debt, expected, from, to - 1, excused) }
}

// How many of the cents were in dispute at a resolution that's dated on this day or later.
pub spec fn Debt.released_since(self, day: Int) -> Int {
  @releases.map(it => if it.on >= day { it.cents } else { 0 }).max() else 0
}

// Whether this is so many cents, none of which was ever disputed.
pub spec fn Debt.is_unquestioned(self, cents: Int) -> Bool {
  (@total, @disputed, @releases.size) == (cents, 0, 0)
}

// Whether these are the cents of `whole` from this place on, each with the disputes that it had.
pub spec fn Debt.is_part_of(self, whole: Debt, from: Int) -> Bool {
  @disputed == min(max(whole.disputed - from, 0), @total) and every day: Int {
    @released_since(day) == min(max(whole.released_since(day) - from, 0), @total)
  }
}

// Whether this is what `entry` should make of the debt `before`, as it takes `taken` off it.
pub spec fn Debt.follows(self, before: Debt, entry: Entry, taken: Int) -> Bool {
  @total == before.total - taken and match entry.kind {
    :dispute => @disputed == min(before.disputed + entry.amount, @total)
      and every day: Int { @released_since(day) == before.released_since(day) }
    :resolution => @disputed
        == (if entry.amount == 0 { 0 } else { max(before.disputed - entry.amount, 0) })
      and every day: Int {
        @released_since(day)
          == max(before.released_since(day), if day <= entry.dated { before.disputed } else { 0 })
      }
    else => true  // Account.settles says which cents money takes.
  }
}

// Whether this is the same debt as `other`, but with as much or more of it in dispute, and no cent
// released sooner.
pub spec fn Debt.is_more_disputed_than(self, other: Debt) -> Bool {
  @total == other.total
    and @disputed >= other.disputed
    and every day: Int { @released_since(day) >= other.released_since(day) }
}
