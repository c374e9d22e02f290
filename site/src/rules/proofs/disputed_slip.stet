// The steps that show a more disputed account to have the same usual delay, and no more slip.
part of disputes

proof fn disputes_keep_the_usual_delay(before: Account, after: Account, day: Day) {
  require after.is_more_disputed_than(before)
  claim usual_delay(after, day) == usual_delay(before, day)

  prove every receipt: Int {
    cents_of(after.payment_parts, receipt, day) == cents_of(before.payment_parts, receipt, day)
      and cent_days_of(after.payment_parts, receipt, day)
        == cent_days_of(before.payment_parts, receipt, day)
  }

  prove earlier_delays(after, day) == earlier_delays(before, day)
}

// A dispute leaves the average's cents as they were, and can only lower its cent-days.
proof fn disputes_lower_slip(before: Account, after: Account, day: Day, usual: Int) {
  require after.is_more_disputed_than(before)
  claim defined_slip(after, day, usual) <= defined_slip(before, day, usual)

  prove averaged_cents(after, day, usual) == averaged_cents(before, day, usual)

  disputes_lower_open_cent_days(before, after, day, usual)
  disputes_lower_paid_cent_days(before, after, day, usual)
  prove cent_days(after, day, usual) <= cent_days(before, day, usual)
}

proof fn disputes_lower_open_cent_days(before: Account, after: Account, day: Day, usual: Int) {
  require after.is_more_disputed_than(before)
  claim open_cent_days(after, day, usual) <= open_cent_days(before, day, usual)

  prove every at, it in before.invoices {
    after.invoices[at].open.day_by_day(after.invoices[at].due + usual, day)
      <= it.open.day_by_day(it.due + usual, day)
  } by {
    disputes_lower_overrun(it.open, after.invoices[at].open, it.due + usual, day)
  }
}

proof fn disputes_lower_paid_cent_days(before: Account, after: Account, day: Day, usual: Int) {
  require after.is_more_disputed_than(before)
  claim paid_cent_days(after, day, usual) <= paid_cent_days(before, day, usual)

  prove every at, it in before.payment_parts {
    recent_overrun(after.payment_parts[at], day, usual) <= recent_overrun(it, day, usual)
  } by {
    disputes_lower_overrun(it.paid, after.payment_parts[at].paid, it.due + usual, it.paid_on)
  }
}

spec fn recent_overrun(it: PaymentPart, day: Day, usual: Int) -> Int {
  if it.paid_on > day - recent_days { it.paid.day_by_day(it.due + usual, it.paid_on) } else { 0 }
}

proof fn disputes_lower_overrun(before: Debt, after: Debt, expected: Int, day: Int) {
  require after.is_more_disputed_than(before)

  // The two debts compare on each day that fits an Int, and `expected` may be earlier than those.
  require day <= Int.max_value() and every it in before.releases { it.on >= Int.min_value() }
  decreases day - expected
  claim after.day_by_day(expected, day) <= before.day_by_day(expected, day)

  if day <= expected { return }
  nearest = max(day, Int.min_value())
  prove after.released_since(nearest) <= after.released_since(day)
  disputes_lower_overrun(before, after, expected, day - 1)
}

proof fn the_slip_without_disputes_is_the_same(
  before: Account,
  after: Account,
  day: Day,
  usual: Int,
) {
  require after.is_more_disputed_than(before)
  claim defined_slip_without_disputes(after, day, usual)
    == defined_slip_without_disputes(before, day, usual)

  prove averaged_cents(after, day, usual) == averaged_cents(before, day, usual)
  prove cent_days_without_disputes(after, day, usual)
    == cent_days_without_disputes(before, day, usual)
}

proof fn the_slip_without_disputes_is_the_most(account: Account, day: Day, usual: Int) {
  claim defined_slip(account, day, usual) <= defined_slip_without_disputes(account, day, usual)
  claim if never_disputed(account) {
    defined_slip(account, day, usual) == defined_slip_without_disputes(account, day, usual)
  }

  prove every it in account.invoices { counts_at_most_fully(it.open, it.due + usual, day) } by {
    a_day_counts_each_cent_once(it.open, it.due + usual, day)
  }

  prove every it in account.payment_parts {
    counts_at_most_fully(it.paid, it.due + usual, it.paid_on)
  } by {
    a_day_counts_each_cent_once(it.paid, it.due + usual, it.paid_on)
  }

  prove cent_days(account, day, usual) <= cent_days_without_disputes(account, day, usual)
  prove if never_disputed(account) {
    cent_days(account, day, usual) == cent_days_without_disputes(account, day, usual)
  }
}

spec fn counts_at_most_fully(debt: Debt, expected: Int, day: Int) -> Bool {
  fully = debt.total * max(day - expected, 0)
  debt.day_by_day(expected, day) <= fully
    and (debt.was_questioned() or debt.day_by_day(expected, day) == fully)
}

proof fn a_day_counts_each_cent_once(debt: Debt, expected: Int, day: Int) {
  decreases day - expected
  claim counts_at_most_fully(debt, expected, day)

  if day > expected { a_day_counts_each_cent_once(debt, expected, day - 1) }
}
