// The proof that disputed amounts stay in the balance, but never raise a customer on the call list.
import ./account { Account, Payment }
import ./calls { call_for, to_chase }
import ./debt { Debt }
import ./habit { earlier_delays, is_median, recent_days, usual_delay }
import ./ledger { Day }

part proofs/disputes

// If the customer is on the list after a dispute, then they were on it before, with at least as
// much slip and as much to chase. Those two and their name are all that the list is ordered by.
pub proof fn a_dispute_never_raises(before: Account, after: Account, day: Day) {
  require after.is_more_disputed_than(before)
  claim after.owed == before.owed
  claim if call_for(after, day) is some(call) {
    call_for(before, day) is some(earlier)
      and call.habit.slip <= earlier.habit.slip
      and call.to_chase <= earlier.to_chase
  }

  prove to_chase(after, day) <= to_chase(before, day)

  disputes_keep_the_usual_delay(before, after, day)
  if usual_delay(before.payments, day) is some(usual) {
    disputes_lower_slip(before, after, day, usual)
  }
}

// These say what `habit.slip` works out, in a proof's numbers, which can't overflow.
pub spec fn defined_slip(account: Account, day: Day, usual: Int) -> Int {
  weight = cents(account, day, usual)
  if weight > 0 { cent_days(account, day, usual) / weight } else { 0 }
}

spec fn cents(account: Account, day: Day, usual: Int) -> Int {
  account.payments.filter(it => it.paid_on > day - recent_days).sum(it => it.part.total)
    + account.invoices.sum(it => if day > it.due + usual { it.open.total } else { 0 })
}

spec fn cent_days(account: Account, day: Day, usual: Int) -> Int {
  paid_cent_days(account, day, usual) + open_cent_days(account, day, usual)
}

spec fn paid_cent_days(account: Account, day: Day, usual: Int) -> Int {
  recent = account.payments.filter(it => it.paid_on > day - recent_days)
  recent.sum(it => defined_overrun(it.part, it.due + usual, it.paid_on))
}

spec fn open_cent_days(account: Account, day: Day, usual: Int) -> Int {
  account.invoices.sum(it => defined_overrun(it.open, it.due + usual, day))
}

pub spec fn defined_overrun(debt: Debt, expected: Int, day: Int) -> Int {
  debt.unquestioned() * max(day - expected, 0)
    + debt.released * max(day - max(expected, debt.released_on), 0)
}
