// How late a customer usually pays, and how far they've slipped from that.
import ./account { Account, Credit, PaymentPart, adds_prepayments, left_by, prepaid }
import ./books { Books, agrees_with, entries_of }
import ./debt { Debt }
import ./ledger { Day, Entry }

part proofs/habit

// Payments in this many days up to the chosen one are recent. The earlier ones set the habit.
pub const recent_days = 60

// With fewer earlier payments than this, a customer has no habit to slip from.
pub const least_payments = 5

// Both are in days. `usual` is negative for someone who pays early.
pub data Habit { usual: Int, slip: Int }

pub fn habit_of(account: Account, day: Day) -> Habit? {
  usual = try usual_delay(account, day)
  Habit { usual, slip: slip(account, day, usual) }
}

// It's the median, so that one invoice that dragged on doesn't set the standard.
pub fn usual_delay(account: Account, day: Day) -> Int? {
  spec delays = earlier_delays(account, day)
  claim (result is none) == (delays.size < 5)
  claim if result is some(usual) { is_median(usual, delays) }

  sorted = delays_of(account, day).sorted()
  if sorted.size < least_payments { return none }
  proof the_middle_is_the_median(sorted, earlier_delays(account, day))
  sorted[sorted.size / 2]
}

// The cents of one payment that have gone to invoices, and the sum of how late each was.
data Applied { cents: Int = 0, cent_days: Int = 0 }

fn delays_of(account: Account, day: Day) -> List<Int> {
  claim result == earlier_delays(account, day)

  var by_receipt = List.filled(account.receipts, Applied {})
  for done, part in account.payment_parts {
    invariant by_receipt.size == account.receipts and every at, it in by_receipt {
      it.cents == cents_of(account.payment_parts[..done], at, day)
        and it.cent_days == cent_days_of(account.payment_parts[..done], at, day)
    }

    if part.paid_on > day - recent_days { continue }
    edit applied = by_receipt[part.receipt]
    applied.cents += part.paid.total
    applied.cent_days += part.paid.total * (part.paid_on - part.due)
  }

  prove by_receipt.map(average)
    == range_list(0, account.receipts).map(it => delay_of(account.payment_parts, it, day))
  by_receipt.filter_map(average)
}

fn average(applied: Applied) -> Int? {
  if applied.cents > 0 { applied.cent_days.floor_div(applied.cents) } else { none }
}

// How late each payment was, up to 60 days ago, whether or not its money was disputed.
pub spec fn earlier_delays(account: Account, day: Int) -> [Int] {
  range_list(0, account.receipts).filter_map(it => delay_of(account.payment_parts, it, day))
}

// It's the average over those of the payment's cents that have gone to invoices, rounded down.
pub spec fn delay_of(parts: [PaymentPart], receipt: Int, day: Int) -> Int? {
  cents = cents_of(parts, receipt, day)
  if cents > 0 { cent_days_of(parts, receipt, day).floor_div(cents) } else { none }
}

pub spec fn cents_of(parts: [PaymentPart], receipt: Int, day: Int) -> Int {
  parts.sum(it => if is_earlier_part(it, receipt, day) { it.paid.total } else { 0 })
}

pub spec fn cent_days_of(parts: [PaymentPart], receipt: Int, day: Int) -> Int {
  parts.sum(it => if is_earlier_part(it, receipt, day) {
    it.paid.total * (it.paid_on - it.due)
  } else {
    0
  })
}

spec fn is_earlier_part(it: PaymentPart, receipt: Int, day: Int) -> Bool {
  it.receipt == receipt and it.paid_on <= day - 60
}

// However the money was split, there are no more delays than payments that the customer had made.
pub proof fn a_payment_is_one_delay_at_most(books: Books, day: Day) {
  claim every account in books.accounts {
    earlier_delays(account, day).size <= entries_of(books.entries, account.customer)
      .count(it => it.kind is :payment and it.dated <= day - 60)
  } by {
    delays_are_of_payments(account, entries_of(books.entries, account.customer), day)
  }
}

// Of two in the middle, it's the larger.
pub spec fn is_median(middle: Int, all: [Int]) -> Bool {
  all.count(it => it < middle) <= all.size / 2 < all.count(it => it <= middle)
}

// The days by which the average cent has run past the usual delay, rounded down. That's over the
// money that was paid recently, and the money that by habit should have been paid by now.
//
// Disputed money stays in the average, as if it came on time. Leaving it out would be wrong, since
// disputing the least late invoice would then raise the average of the rest.
pub fn slip(account: Account, day: Day, usual: Int) -> Int {
  claim result == defined_slip(account, day, usual)

  days =
    average_overrun(account, day, usual, (money, expected, until) => money.overrun(expected, until))

  // Without this, only the longest search proves the claim.
  prove account.payment_parts
      .filter(it => it.paid_on > day - recent_days)
      .sum(it => it.paid.overrun(it.due + usual, it.paid_on))
    == paid_cent_days(account, day, usual)
  days
}

// What the slip would be if they had never disputed anything, so that every late day counts.
pub fn slip_without_disputes(account: Account, day: Day, usual: Int) -> Int {
  claim result == defined_slip_without_disputes(account, day, usual)

  average_overrun(account, day, usual, (money, expected, until) => {
    money.total * max(until - expected, 0)
  })
}

// `overrun` gives some money's cent-days, from when it was expected until it was paid, or `day`.
fn average_overrun(
  account: Account,
  day: Day,
  usual: Int,
  overrun: fn(Debt, Day, Day) -> Int,
) -> Int {
  recent = account.payment_parts.filter(part => part.paid_on > day - recent_days)
  cents = recent.sum(part => part.paid.total)
    + account.invoices.sum(invoice => if day > invoice.due + usual {
      invoice.open.total
    } else {
      0
    })

  settled = recent.sum(part => overrun(part.paid, part.due + usual, part.paid_on))
  open = account.invoices.sum(invoice => overrun(invoice.open, invoice.due + usual, day))
  if cents > 0 { (settled + open) / cents } else { 0 }
}

// The rest say what the two slips are, in a proof's numbers, which can't overflow.
pub spec fn defined_slip(account: Account, day: Day, usual: Int) -> Int {
  weight = averaged_cents(account, day, usual)
  if weight > 0 { cent_days(account, day, usual) / weight } else { 0 }
}

pub spec fn defined_slip_without_disputes(account: Account, day: Day, usual: Int) -> Int {
  weight = averaged_cents(account, day, usual)
  if weight > 0 { cent_days_without_disputes(account, day, usual) / weight } else { 0 }
}

pub spec fn averaged_cents(account: Account, day: Day, usual: Int) -> Int {
  account.payment_parts.filter(it => it.paid_on > day - recent_days).sum(it => it.paid.total)
    + account.invoices.sum(it => if day > it.due + usual { it.open.total } else { 0 })
}

pub spec fn cent_days(account: Account, day: Day, usual: Int) -> Int {
  paid_cent_days(account, day, usual) + open_cent_days(account, day, usual)
}

pub spec fn paid_cent_days(account: Account, day: Day, usual: Int) -> Int {
  recent = account.payment_parts.filter(it => it.paid_on > day - recent_days)
  recent.sum(it => it.paid.day_by_day(it.due + usual, it.paid_on))
}

pub spec fn open_cent_days(account: Account, day: Day, usual: Int) -> Int {
  account.invoices.sum(it => it.open.day_by_day(it.due + usual, day))
}

pub spec fn cent_days_without_disputes(account: Account, day: Day, usual: Int) -> Int {
  recent = account.payment_parts.filter(it => it.paid_on > day - recent_days)
  recent.sum(it => it.paid.total * max(it.paid_on - it.due - usual, 0))
    + account.invoices.sum(it => it.open.total * max(day - it.due - usual, 0))
}
