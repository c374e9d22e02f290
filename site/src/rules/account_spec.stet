// What each entry should do to an account. account.stet is proved to do just that.
part of account

// Whether this is what these entries, one after another, should make of an empty account.
pub spec fn Account.comes_from(self, entries: [Entry]) -> Bool {
  last = entries.last()
    else return (@invoices.size, @payment_parts.size, @credits.size, @receipts) == (0, 0, 0, 0)
  any before: Account {
    before.comes_from(entries[..entries.size - 1]) and @follows(before, last)
  }
}

// Whether this is what `entry` should make of the account `before`.
pub spec fn Account.follows(self, before: Account, entry: Entry) -> Bool {
  match entry.kind {
    :invoice(due) => @follows_invoice(before, entry, due)
    :payment | :credit_note => @follows_receipt(before, entry)
    :allocation => @follows_allocation(before, entry)
    :dispute | :resolution => @follows_dispute_or_resolution(before, entry)
  }
}

// A new invoice comes after the others, and takes the money that was sent ahead for it.
spec fn Account.follows_invoice(self, before: Account, entry: Entry, due: Day) -> Bool {
  taken = prepaid(before.credits, entry)
  @receipts == before.receipts
    and @invoices.size == before.invoices.size + 1
    and identical(@invoices[..before.invoices.size], before.invoices)
    and @invoices[before.invoices.size].is_raised_by(entry, due, taken)
    and @unapplied == before.unapplied - taken
    and @credits == left_by(before.credits, entry)
    and adds_prepayments(@payment_parts, before.payment_parts, before.credits, entry, due)
}

// The invoice that a payment or a credit note names takes as much as it can, and the rest waits.
spec fn Account.follows_receipt(self, before: Account, entry: Entry) -> Bool {
  if @receipts != before.receipts + 1 { return false }

  credit = Credit {
    receipt: before.receipts,
    invoice: entry.invoice,
    is_payment: entry.kind is :payment,
    dated: entry.dated,
    amount: entry.amount,
  }

  at = named_by(entry, before.invoices)
    else return @applies_nothing(before) and @keeps(before, credit, 0)
  taken = min(entry.amount, before.invoices[at].open.total)
  @changes_one_invoice(before, at, entry, taken)
    and @settles(before, at, credit, taken)
    and @keeps(before, credit, taken)
}

// An allocation moves its amount, or as much as there's credit for and the invoice can take.
spec fn Account.follows_allocation(self, before: Account, entry: Entry) -> Bool {
  if @receipts != before.receipts { return false }

  at = named_by(entry, before.invoices)
    else return @applies_nothing(before) and @has_the_credits_of(before)
  taken = min(min(entry.amount, before.unapplied), before.invoices[at].open.total)
  @changes_one_invoice(before, at, entry, taken)
    and @unapplied == before.unapplied - taken
    and @allocates(before, at, entry.dated, taken)
}

// Neither of these moves any money. `Debt.follows` says what they do to their invoice.
spec fn Account.follows_dispute_or_resolution(self, before: Account, entry: Entry) -> Bool {
  if @receipts != before.receipts or not @has_the_credits_of(before) { return false }

  at = named_by(entry, before.invoices) else return @applies_nothing(before)
  @changes_one_invoice(before, at, entry, 0) and identical(@payment_parts, before.payment_parts)
}

spec fn named_by(entry: Entry, invoices: [Invoice]) -> Size? {
  invoices.find_last_where(invoice => invoice.number == entry.invoice)
}

spec fn Account.applies_nothing(self, before: Account) -> Bool {
  identical(@invoices, before.invoices) and identical(@payment_parts, before.payment_parts)
}

spec fn Account.has_the_credits_of(self, before: Account) -> Bool {
  identical(@credits, before.credits) and @unapplied == before.unapplied
}

// Whether the entry took `taken` off this one invoice, and left all the others alone.
spec fn Account.changes_one_invoice(
  self,
  before: Account,
  at: Int,
  entry: Entry,
  taken: Int,
) -> Bool {
  named = before.invoices.get(at) else return false
  @invoices.size == before.invoices.size
    and identical(@invoices, before.invoices.with_item_at(at, @invoices[at]))
    and @invoices[at].follows(named, entry, taken)
}

// Whether `taken` of the credit came off an invoice. A credit note concedes what's in dispute
// first. A payment goes to that last, and is timed by when it was made.
spec fn Account.settles(self, before: Account, at: Int, credit: Credit, taken: Int) -> Bool {
  named = before.invoices.get(at) else return false
  after = @invoices.get(at) else return false
  (after.number, after.due, after.open.total) == (named.number, named.due, named.open.total - taken)
    and after.open.is_part_of(named.open, if credit.is_payment { 0 } else { taken })
    and if credit.is_payment and taken > 0 {
      @payment_parts.size == before.payment_parts.size + 1
        and identical(@payment_parts[..before.payment_parts.size], before.payment_parts)
        and @payment_parts[before.payment_parts.size].comes_from(credit, named, after)
    } else {
      identical(@payment_parts, before.payment_parts)
    }
}

// Whether this is just what came off its invoice, with the number and the date of its payment.
spec fn PaymentPart.comes_from(self, credit: Credit, before: Invoice, after: Invoice) -> Bool {
  (@receipt, @paid_on) == (credit.receipt, credit.dated)
    and (@invoice, @due) == (before.number, before.due)
    and @paid.total == before.open.total - after.open.total
    and @paid.is_part_of(before.open, after.open.total)
}

// Whether what's left of a new credit, once `taken` has gone, was put by after all the others.
spec fn Account.keeps(self, before: Account, credit: Credit, taken: Int) -> Bool {
  @unapplied == before.unapplied + credit.amount - taken
    and identical(@credits, before.credits + credit.rest_after(taken))
}

// It's the same credit with less money, or nothing once it has all been taken.
spec fn Credit.rest_after(self, taken: Int) -> [Credit] {
  if 0 <= taken < @amount { [Credit { ..self, amount: @amount - taken }] } else { [] }
}

// Whether `left` was put toward an invoice, from one credit after another.
pub spec fn Account.allocates(self, before: Account, at: Int, dated: Day, left: Int) -> Bool {
  decreases left

  if left <= 0 {
    return identical(self, Account { ..before, allocated: @allocated })
  }

  any next: Account {
    taken = before.unapplied - next.unapplied
    taken > 0 and next.draws(before, at, dated, left) and @allocates(next, at, dated, left - taken)
  }
}

// Whether up to `most` of the next credit went to an invoice, as what it was when it arrived.
pub spec fn Account.draws(self, before: Account, at: Int, dated: Day, most: Int) -> Bool {
  from = before.credits.find_where(it => it.dated == dated and it.amount == most)
    else before.credits.find_where(it => it.dated == dated)
    else before.credits.find_where(it => it.amount == most)
    else 0
  credit = before.credits.get(from) else return false
  taken = min(most, credit.amount)
  @settles(before, at, credit, taken)
    and identical(@invoices, before.invoices.with_item_at(at, @invoices[at]))
    and @receipts == before.receipts
    and @unapplied == before.unapplied - taken
    and identical(
      @credits,
      before.credits[..from] + credit.rest_after(taken) + before.credits[from + 1..],
    )
}

// How much of the invoice that `entry` raises is covered by those of these credits that name it.
pub spec fn prepaid(credits: [Credit], entry: Entry) -> Int {
  min(entry.amount, sent_for(credits, entry.invoice))
}

// The credits that are left once it has taken that. Each gives what those before it didn't cover.
pub spec fn left_by(credits: [Credit], entry: Entry) -> [Credit] {
  last = credits.last() else return []
  earlier = credits[..credits.size - 1]
  left_by(earlier, entry) + last.rest_after(prepaid(credits, entry) - prepaid(earlier, entry))
}

// Whether `parts` is `before`, and then what each payment among the credits gave, on its own
// date.
pub spec fn adds_prepayments(
  parts: [PaymentPart],
  before: [PaymentPart],
  credits: [Credit],
  entry: Entry,
  due: Day,
) -> Bool {
  decreases credits.size

  last = credits.last() else return identical(parts, before)
  earlier = credits[..credits.size - 1]
  given = prepaid(credits, entry) - prepaid(earlier, entry)
  if given == 0 or not last.is_payment {
    return adds_prepayments(parts, before, earlier, entry, due)
  }

  made = parts.last() else return false
  (made.receipt, made.invoice, made.due, made.paid_on)
      == (last.receipt, entry.invoice, due, last.dated)
    and made.paid.is_unquestioned(given)
    and adds_prepayments(parts[..parts.size - 1], before, earlier, entry, due)
}

spec fn sent_for(credits: [Credit], number: Str) -> Int {
  credits.sum(it => if it.invoice == number { it.amount } else { 0 })
}

// A file can't use a number twice on one account. If a ledger does, it means the later invoice.
spec fn is_open(invoices: [Invoice], number: Str) -> Bool {
  invoices.find_last_where(it => it.number == number) is some(at) and invoices[at].open.total > 0
}

pub spec fn Account.in_dispute(self) -> Int { @invoices.sum(invoice => invoice.open.disputed) }

// Whether this has the same invoices and payments as `other`, but each as disputed or more so.
pub spec fn Account.is_more_disputed_than(self, other: Account) -> Bool {
  @unapplied == other.unapplied
    and @receipts == other.receipts
    and identical(@credits, other.credits)
    and @invoices.size == other.invoices.size
    and are_more_disputed(@payment_parts, other.payment_parts)
    and (every at, it in other.invoices {
      @invoices[at].number == it.number
        and @invoices[at].due == it.due
        and @invoices[at].open.is_more_disputed_than(it.open)
    })
}

pub spec fn are_more_disputed(parts: [PaymentPart], others: [PaymentPart]) -> Bool {
  parts.size == others.size and every at, it in others {
    parts[at].receipt == it.receipt
      and parts[at].due == it.due
      and parts[at].paid_on == it.paid_on
      and parts[at].paid.is_more_disputed_than(it.paid)
  }
}
