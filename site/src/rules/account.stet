import ./debt { Debt }
import ./invoice { Invoice }
import ./ledger { Cents, Day, Entry }

part proofs/account

// Money that went toward one invoice. A customer's habits are read from these. A payment that's
// split leaves several, which have the same `receipt`.
pub data Payment { receipt: Int, invoice: Text, due: Day, paid_on: Day, part: Debt }

// The money of one payment or credit note. It's still that, and keeps its date, however long it
// waits to be applied. `invoice` is the number that it named, if any.
pub data Credit { receipt: Int, invoice: Text, is_payment: Bool, dated: Day, amount: Cents }

// Where one customer stands. `owed` is a running total that's kept apart from the invoices.
// `allocated` is what each of their allocations moved, in the order that they were taken.
// `receipts` counts their payments and credit notes, which are numbered from 0 as they come.
pub type Account {
  pub readonly customer: Text,
  pub readonly region: Text,
  pub readonly invoices: List<Invoice> = [],
  pub readonly payments: List<Payment> = [],
  pub readonly credits: List<Credit> = [],
  pub readonly allocated: List<Cents> = [],
  pub readonly receipts: Int = 0,
  pub readonly unapplied: Cents = 0,
  pub readonly owed: Int = 0,
  earmarked: Map<Text, Cents> = Map(),
}
  claim @invoices.sum(invoice => invoice.open.total) - @unapplied == @owed
  claim @unapplied == @credits.sum(credit => credit.amount)
  claim every credit in @credits { credit.amount > 0 }
  claim @receipts >= 0
  claim every credit in @credits { 0 <= credit.receipt < @receipts }
  claim every payment in @payments { 0 <= payment.receipt < @receipts }
  // `earmarked` saves each new invoice from searching all the credits.
  claim every number: Text {
    (@earmarked.get(number) else 0) == sent_for(@credits, number)
  }
  // Money that names an invoice is never left unapplied while that invoice is open.
  claim every credit in @credits { not is_open(@invoices, credit.invoice) }

spec fn sent_for(credits: [Credit], number: Str) -> Int {
  credits.sum(it => if it.invoice == number { it.amount } else { 0 })
}

// A file can't use a number twice on one account. If a ledger does, it means the later invoice.
spec fn is_open(invoices: [Invoice], number: Str) -> Bool {
  invoices.find_last_where(it => it.number == number) is some(at) and invoices[at].open.total > 0
}

pub fn Account.new(customer: Str, region: Str) -> Account { Account { customer, region } }

pub fn Account.record(edit self, entry: Entry) {
  claim @customer == old @customer and @region == old @region
  claim @owed == old @owed + entry.effect()
  claim if entry.kind is :dispute { @is_more_disputed_than(old self) }
  claim @follows(old self, entry)

  // An allocation is put down for just what left the unapplied credits.
  claim @allocated
    == old @allocated + if entry.kind is :allocation { [old @unapplied - @unapplied] } else { [] }

  // A resolution that has an amount ends no more than that, over all the invoices.
  claim if entry.kind is :resolution and entry.amount > 0 {
    @in_dispute() >= old @in_dispute() - entry.amount
  }

  match entry.kind {
    :invoice(due) => @raise(entry, due)
    :payment | :credit_note => @receive(entry)
    :allocation => {
      moved = @allocate(entry)
      @allocated.push(moved)
    }
    :dispute => if @find(entry.invoice) is some(at) { @invoices[at].dispute(entry.amount) }
    :resolution => if @find(entry.invoice) is some(at) {
      @invoices[at].resolve(entry.amount, entry.dated)
    }
  }
}

// A new invoice takes the money that came ahead of it, starting with what has waited longest.
fn Account.raise(edit self, entry: Entry, due: Day) {
  proved require entry.kind == :invoice(due)
  claim (@customer, @region, @owed) == (old @customer, old @region, old @owed + entry.amount)
  claim @follows(old self, entry)

  taken = min(entry.amount, @earmarked.get(entry.invoice) else 0)
  var invoice = Invoice(entry, due), at = 0
  while at < @credits.size and invoice.open.total > entry.amount - taken {
    invariant has_passed(@credits, at, old @credits, entry)
    invariant every credit in @credits { 0 <= credit.receipt < @receipts }
    invariant every payment in @payments { 0 <= payment.receipt < @receipts }
    invariant invoice.is_raised_by(entry, due, prepaid(passed(@credits, at, old @credits), entry))
    invariant adds_prepayments(
      @payments,
      old @payments,
      passed(@credits, at, old @credits),
      entry,
      due,
    )

    if @credits[at].invoice == entry.invoice {
      @credits[at].amount -= apply(@credits[at], edit invoice, edit @payments, entry.recorded)
    }

    if @credits[at].amount == 0 { _ = @credits.remove(at) } else { at += 1 }
  }

  proof {
    the_rest_give_nothing(
      @payments,
      old @payments,
      old @credits,
      passed(@credits, at, old @credits).size,
      entry,
      due,
    )
    what_is_left(@credits, old @credits, entry)
  }

  if taken > 0 { @earmarked[entry.invoice] -= taken }
  @unapplied -= taken
  @owed += entry.amount
  @invoices.push(invoice)
}

// Whatever the entry's invoice can't take is left unapplied.
fn Account.receive(edit self, entry: Entry) {
  proved require entry.kind is :payment | :credit_note
  claim @follows(old self, entry)

  var credit = Credit {
    receipt: @receipts,
    invoice: entry.invoice,
    is_payment: entry.kind is :payment,
    dated: entry.dated,
    amount: entry.amount,
  }

  if @find(entry.invoice) is some(at) {
    credit.amount -= apply(credit, edit @invoices[at], edit @payments, entry.recorded)
  }

  if credit.amount > 0 {
    @earmarked.get_or_insert(credit.invoice, 0) += credit.amount
    @credits.push(credit)
  }

  @receipts += 1
  @unapplied += credit.amount
  @owed -= entry.amount
}

// Moves unapplied credit to the entry's invoice, as far as that can take it, and returns how much.
fn Account.allocate(edit self, entry: Entry) -> Cents {
  proved require entry.kind is :allocation
  claim (@customer, @region, @owed) == (old @customer, old @region, old @owed)
  claim @follows(old self, entry)

  at = @find(entry.invoice) else return 0
  taken = min(min(entry.amount, @unapplied), @invoices[at].open.total)
  var left = taken
  while left > 0 {
    invariant 0 <= left and @unapplied == old @unapplied - (taken - left)
    invariant identical(@invoices, (old @invoices).with_item_at(at, @invoices[at]))
    invariant @invoices[at].follows((old @invoices)[at], entry, taken - left)
    invariant every end: Account {
      if end.allocates(self, at, entry.dated, left) {
        end.allocates(old self, at, entry.dated, taken)
      }
    }

    left -= @draw(at, entry, left)
  }

  taken
}

// Puts up to `most` of the next credit toward an invoice, and returns how much that was.
fn Account.draw(edit self, at: Size, entry: Entry, most: Cents) -> Cents {
  proved require entry.kind is :allocation
  proved require at < @invoices.size and 0 < most <= min(@unapplied, @invoices[at].open.total)
  claim 0 < result <= most and result == old @unapplied - @unapplied
  claim @draws(old self, at, entry.dated, most)
  claim @invoices[at].follows((old @invoices)[at], entry, result)

  from = next_credit(@credits, entry.dated, most)
  share = Credit { ..@credits[from], amount: min(most, @credits[from].amount) }
  taken = apply(share, edit @invoices[at], edit @payments, entry.recorded)
  @earmarked[share.invoice] -= taken
  @credits[from].amount -= taken
  if @credits[from].amount == 0 { _ = @credits.remove(from) }
  @unapplied -= taken
  taken
}

// A file doesn't say which credit an allocation means. The likeliest has its date, or failing that
// its amount, and a tie goes to the one that has waited longest.
fn next_credit(credits: [Credit], dated: Day, amount: Cents) -> Size {
  credits.find_where(it => it.dated == dated and it.amount == amount)
    else credits.find_where(it => it.dated == dated)
    else credits.find_where(it => it.amount == amount)
    else 0
}

// Returns how much of the credit the invoice took.
fn apply(credit: Credit, edit invoice: Invoice, edit payments: List<Payment>, day: Day) -> Cents {
  part = invoice.settle(credit.amount, credit.is_payment, day)
  if credit.is_payment and part.total > 0 {
    payments.push(Payment {
      receipt: credit.receipt,
      invoice: invoice.number,
      due: invoice.due,
      paid_on: credit.dated,
      part,
    })
  }

  part.total
}

// The search starts from the end, since most entries are about recent invoices.
fn Account.find(self, number: Str) -> Size? {
  @invoices.find_last_where(invoice => invoice.number == number)
}

pub spec fn Account.in_dispute(self) -> Int { @invoices.sum(invoice => invoice.open.disputed) }

// Whether this is what these entries, one after another, should make of an empty account.
pub spec fn Account.comes_from(self, entries: [Entry]) -> Bool {
  last = entries.last()
    else return (@invoices.size, @payments.size, @credits.size, @receipts) == (0, 0, 0, 0)
  any before: Account {
    before.comes_from(entries[..entries.size - 1]) and @follows(before, last)
  }
}

// Whether this is what `entry` should make of the account `before`.
pub spec fn Account.follows(self, before: Account, entry: Entry) -> Bool {
  is_receipt = entry.kind is :payment | :credit_note
  if @receipts != before.receipts + if is_receipt { 1 } else { 0 } { return false }

  if entry.kind is :invoice(due) {
    return @invoices.size == before.invoices.size + 1
      and identical(@invoices[..before.invoices.size], before.invoices)
      and @invoices[before.invoices.size].is_raised_by(entry, due, prepaid(before.credits, entry))
      and @unapplied == before.unapplied - prepaid(before.credits, entry)
      and @credits.map(figures) == left_by(before.credits, entry)
      and adds_prepayments(@payments, before.payments, before.credits, entry, due)
  }

  // An entry that names none of the invoices leaves them all alone, and its money waits.
  at = before.invoices.find_last_where(invoice => invoice.number == entry.invoice)
    else return identical(@invoices, before.invoices)
      and identical(@payments, before.payments)
      and @keeps(before, entry, -entry.effect())
      and @unapplied == before.unapplied - entry.effect()

  // Any other changes just the invoice that it names, which takes as much of its money as it can.
  named = before.invoices[at]
  taken = min(offered(entry, before.unapplied), named.open.total)
  @invoices.size == before.invoices.size
    and identical(@invoices, before.invoices.with_item_at(at, @invoices[at]))
    and @invoices[at].follows(named, entry, taken)
    and @unapplied == before.unapplied - entry.effect() - taken
    and match entry.kind {
      :payment | :credit_note => @settles(
        before,
        at,
        before.receipts,
        entry.kind is :payment,
        entry.dated,
        taken,
      ) and @keeps(before, entry, entry.amount - taken)
      :allocation => @allocates(before, at, entry.dated, taken)
      else => identical(@payments, before.payments) and identical(@credits, before.credits)
    }
}

// How much of the invoice that `entry` raises is covered by those of these credits that name it.
pub spec fn prepaid(credits: [Credit], entry: Entry) -> Int {
  min(entry.amount, sent_for(credits, entry.invoice))
}

// The credits that are left once it has taken that. Each gives what those before it didn't cover.
pub spec fn left_by(credits: [Credit], entry: Entry) -> [(Int, Text, Bool, Day, Int)] {
  last = credits.last() else return []
  earlier = credits[..credits.size - 1]
  left = last.amount - (prepaid(credits, entry) - prepaid(earlier, entry))
  left_by(earlier, entry)
    + if left > 0 {
      [(last.receipt, last.invoice, last.is_payment, last.dated, left)]
    } else {
      []
    }
}

pub spec fn figures(it: Credit) -> (Int, Text, Bool, Day, Int) {
  (it.receipt, it.invoice, it.is_payment, it.dated, it.amount)
}

// Whether `payments` is `before`, and then what each payment among the credits gave, on its own
// date.
pub spec fn adds_prepayments(
  payments: [Payment],
  before: [Payment],
  credits: [Credit],
  entry: Entry,
  due: Day,
) -> Bool {
  decreases credits.size

  last = credits.last() else return identical(payments, before)
  earlier = credits[..credits.size - 1]
  given = prepaid(credits, entry) - prepaid(earlier, entry)
  if given == 0 or not last.is_payment {
    return adds_prepayments(payments, before, earlier, entry, due)
  }

  made = payments.last() else return false
  (made.receipt, made.invoice, made.due, made.paid_on)
      == (last.receipt, entry.invoice, due, last.dated)
    and made.part.is_unquestioned(given)
    and adds_prepayments(payments[..payments.size - 1], before, earlier, entry, due)
}

// Whether `taken` came off an invoice. A credit note concedes what's in dispute first. A payment
// goes to that last, and is timed by when it was made.
pub spec fn Account.settles(
  self,
  before: Account,
  at: Int,
  receipt: Int,
  is_payment: Bool,
  dated: Day,
  taken: Int,
) -> Bool {
  named = before.invoices.get(at) else return false
  after = @invoices.get(at) else return false
  (after.number, after.due, after.open.total) == (named.number, named.due, named.open.total - taken)
    and after.open.is_part_of(named.open, if is_payment { 0 } else { taken })
    and if is_payment and taken > 0 {
      @payments.size == before.payments.size + 1
        and identical(@payments[..before.payments.size], before.payments)
        and @payments[before.payments.size].receipt == receipt
        and @payments[before.payments.size].is_made_on(dated, named, after)
    } else {
      identical(@payments, before.payments)
    }
}

// Whether this much of the entry's money was put by, as the latest of the credits.
spec fn Account.keeps(self, before: Account, entry: Entry, left: Int) -> Bool {
  if left == 0 { return identical(@credits, before.credits) }
  last = @credits.last() else return false
  identical(@credits, before.credits + [last])
    and figures(last) == (before.receipts, entry.invoice, entry.kind is :payment, entry.dated, left)
}

// Whether `left` was put toward an invoice, from one credit after another.
pub spec fn Account.allocates(self, before: Account, at: Int, dated: Day, left: Int) -> Bool {
  decreases left

  if left <= 0 {
    return identical(self, Account { ..before, allocated: @allocated })
  }

  any next: Account {
    taken = before.unapplied - next.unapplied
    taken > 0 and next.draws(before, at, dated, left) and @allocates(next, at, dated, left - taken)
  }
}

// Whether up to `most` of the next credit went to an invoice, as what it was when it arrived.
pub spec fn Account.draws(self, before: Account, at: Int, dated: Day, most: Int) -> Bool {
  from = before.credits.find_where(it => it.dated == dated and it.amount == most)
    else before.credits.find_where(it => it.dated == dated)
    else before.credits.find_where(it => it.amount == most)
    else 0
  credit = before.credits.get(from) else return false
  taken = min(most, credit.amount)
  @settles(before, at, credit.receipt, credit.is_payment, credit.dated, taken)
    and identical(@invoices, before.invoices.with_item_at(at, @invoices[at]))
    and @receipts == before.receipts
    and @unapplied == before.unapplied - taken
    and if taken == credit.amount {
      identical(@credits, before.credits[..from] + before.credits[from + 1..])
    } else {
      @credits.get(from) is some(rest)
        and identical(@credits, before.credits.with_item_at(from, rest))
        and figures(rest)
          == (
            credit.receipt,
            credit.invoice,
            credit.is_payment,
            credit.dated,
            credit.amount - taken,
          )
    }
}

// The most that an entry can take off an invoice.
spec fn offered(entry: Entry, unapplied: Int) -> Int {
  match entry.kind {
    :payment | :credit_note => entry.amount
    :allocation => min(entry.amount, unapplied)
    :invoice(_) | :dispute | :resolution => 0
  }
}

// A payment is just what came off its invoice.
spec fn Payment.is_made_on(self, dated: Day, before: Invoice, after: Invoice) -> Bool {
  @invoice == before.number
    and @due == before.due
    and @paid_on == dated
    and @part.total == before.open.total - after.open.total
    and @part.is_part_of(before.open, after.open.total)
}

// Whether this has the same invoices and payments as `other`, but each as disputed or more so.
pub spec fn Account.is_more_disputed_than(self, other: Account) -> Bool {
  @unapplied == other.unapplied
    and @receipts == other.receipts
    and identical(@credits, other.credits)
    and @invoices.size == other.invoices.size
    and are_more_disputed(@payments, other.payments)
    and (every at, it in other.invoices {
      @invoices[at].number == it.number
        and @invoices[at].due == it.due
        and @invoices[at].open.is_more_disputed_than(it.open)
    })
}

pub spec fn are_more_disputed(payments: [Payment], others: [Payment]) -> Bool {
  payments.size == others.size and every at, it in others {
    payments[at].receipt == it.receipt
      and payments[at].due == it.due
      and payments[at].paid_on == it.paid_on
      and payments[at].part.is_more_disputed_than(it.part)
  }
}
