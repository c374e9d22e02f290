// The steps that find the median, and trace each delay in it back to a payment of its own.
part of habit

proof fn the_middle_is_the_median(sorted: [Int], all: [Int]) {
  require is_permutation(sorted, all)
  require sorted.size > 0 and every later in 0..sorted.size {
    every at in 0..later { sorted[at] <= sorted[later] }
  }

  claim is_median(sorted[sorted.size / 2], all)
}

spec fn receipts_in(entries: [Entry]) -> [Entry] {
  entries.filter(it => it.kind is :payment | :credit_note)
}

spec fn is_from(received: [Entry], receipt: Int, is_payment: Bool, dated: Day) -> Bool {
  0 <= receipt < received.size
    and (received[receipt].kind is :payment) == is_payment
    and received[receipt].dated == dated
}

spec fn are_credits_from(received: [Entry], credits: [Credit]) -> Bool {
  every it in credits { is_from(received, it.receipt, it.is_payment, it.dated) }
}

spec fn are_parts_from(received: [Entry], parts: [PaymentPart]) -> Bool {
  every it in parts { is_from(received, it.receipt, true, it.paid_on) }
}

// All the account's money has the number, the kind and the date of the entry that it came with.
spec fn is_traced_to(received: [Entry], account: Account) -> Bool {
  account.receipts == received.size
    and are_credits_from(received, account.credits)
    and are_parts_from(received, account.payment_parts)
}

proof fn delays_are_of_payments(account: Account, own: [Entry], day: Day) {
  require agrees_with(account, own)
  claim earlier_delays(account, day).size
    <= own.count(it => it.kind is :payment and it.dated <= day - 60)

  replaying_keeps_the_trace(own, account)
  each_delay_has_a_payment(receipts_in(own), account.payment_parts, day)
}

proof fn each_delay_has_a_payment(received: [Entry], parts: [PaymentPart], day: Day) {
  require every it in parts {
    it.receipt >= received.size or is_from(received, it.receipt, true, it.paid_on)
  }

  claim range_list(0, received.size).filter_map(it => delay_of(parts, it, day)).size
    <= received.count(it => it.kind is :payment and it.dated <= day - 60)

  last = received.last() else return
  each_delay_has_a_payment(received[..received.size - 1], parts, day)
  prove (last.kind is :payment and last.dated <= day - 60)
    or cents_of(parts, received.size - 1, day) == 0
}

proof fn replaying_keeps_the_trace(own: [Entry], account: Account) {
  require account.comes_from(own)
  decreases own.size
  claim is_traced_to(receipts_in(own), account)

  if own.size == 0 { return }
  (rest, last) = (own[..own.size - 1], own[own.size - 1])
  prove every before: Account {
    if before.comes_from(rest) and account.follows(before, last) {
      is_traced_to(receipts_in(own), account)
    }
  } by {
    replaying_keeps_the_trace(rest, before)
    an_entry_keeps_the_trace(receipts_in(rest), before, account, last)
  }
}

proof fn an_entry_keeps_the_trace(
  received: [Entry],
  before: Account,
  after: Account,
  entry: Entry,
) {
  require is_traced_to(received, before) and after.follows(before, entry)
  claim is_traced_to(
    if entry.kind is :payment | :credit_note { received + [entry] } else { received },
    after,
  )

  if entry.kind is :invoice(due) {
    prepaying_keeps_the_trace(
      received, after.payment_parts, before.payment_parts, before.credits, entry, due,
    )
    what_is_left_keeps_the_trace(received, after.credits, before.credits, entry)
    return
  }

  at = before.invoices.find_last_where(it => it.number == entry.invoice) else return
  if entry.kind is :allocation {
    allocating_keeps_the_trace(
      received,
      before,
      after,
      at,
      entry.dated,
      before.unapplied - after.unapplied,
    )
  }
}

proof fn prepaying_keeps_the_trace(
  received: [Entry],
  after: [PaymentPart],
  before: [PaymentPart],
  credits: [Credit],
  entry: Entry,
  due: Day,
) {
  require adds_prepayments(after, before, credits, entry, due)
  require are_parts_from(received, before) and are_credits_from(received, credits)
  decreases credits.size
  claim are_parts_from(received, after)

  last = credits.last() else return
  earlier = credits[..credits.size - 1]
  made = if last.is_payment and prepaid(credits, entry) != prepaid(earlier, entry) { 1 } else { 0 }
  prepaying_keeps_the_trace(received, after[..after.size - made], before, earlier, entry, due)
}

proof fn what_is_left_keeps_the_trace(
  received: [Entry],
  after: [Credit],
  before: [Credit],
  entry: Entry,
) {
  require after == left_by(before, entry) and are_credits_from(received, before)
  decreases before.size
  claim are_credits_from(received, after)

  if before.size == 0 { return }
  earlier = before[..before.size - 1]
  what_is_left_keeps_the_trace(received, after[..left_by(earlier, entry).size], earlier, entry)
}

proof fn allocating_keeps_the_trace(
  received: [Entry],
  before: Account,
  after: Account,
  at: Int,
  dated: Day,
  left: Int,
) {
  require is_traced_to(received, before) and after.allocates(before, at, dated, left)
  decreases left
  claim is_traced_to(received, after)

  if left <= 0 { return }
  prove every next: Account {
    taken = before.unapplied - next.unapplied
    if taken > 0
        and next.draws(before, at, dated, left)
        and after.allocates(next, at, dated, left - taken) {
      is_traced_to(received, after)
    }
  } by {
    allocating_keeps_the_trace(
      received,
      next,
      after,
      at,
      dated,
      left - (before.unapplied - next.unapplied),
    )
  }
}
