// One customer's account, and how each entry changes it. account_spec.stet defines the terms that
// the claims here use, such as `follows`.
import ./debt { Debt }
import ./invoice { Invoice }
import ./ledger { Cents, Day, Entry }

part account_spec, proofs/account

// The part of a payment that went to one invoice. A customer's habits are read from these. A
// payment that's split leaves several, which have the same `receipt`.
pub data PaymentPart { receipt: Int, invoice: Text, due: Day, paid_on: Day, paid: Debt }

// The money of one payment or credit note. It's still that, and keeps its date, however long it
// waits to be applied. `invoice` is the number that it named, if any.
pub data Credit { receipt: Int, invoice: Text, is_payment: Bool, dated: Day, amount: Cents }

// Where one customer stands. `owed` is a running total that's kept apart from the invoices.
// `allocated` is what each of their allocations moved, in the order that they were taken.
// `receipts` counts their payments and credit notes, which are numbered from 0 as they come.
pub type Account {
  pub readonly customer: Text,
  pub readonly region: Text,
  pub readonly invoices: List<Invoice> = [],
  pub readonly payment_parts: List<PaymentPart> = [],
  pub readonly credits: List<Credit> = [],
  pub readonly allocated: List<Cents> = [],
  pub readonly receipts: Int = 0,
  pub readonly unapplied: Cents = 0,
  pub readonly owed: Int = 0,
  earmarked: Map<Text, Cents> = Map(),
}
  claim @invoices.sum(invoice => invoice.open.total) - @unapplied == @owed
  claim @unapplied == @credits.sum(credit => credit.amount)
  claim every credit in @credits { credit.amount > 0 }
  claim @receipts >= 0
  claim every credit in @credits { 0 <= credit.receipt < @receipts }
  claim every part in @payment_parts { 0 <= part.receipt < @receipts }
  // `earmarked` saves each new invoice from searching all the credits.
  claim every number: Text {
    (@earmarked.get(number) else 0) == sent_for(@credits, number)
  }
  // Money that names an invoice is never left unapplied while that invoice is open.
  claim every credit in @credits { not is_open(@invoices, credit.invoice) }

pub fn Account.new(customer: Str, region: Str) -> Account { Account { customer, region } }

pub fn Account.record(edit self, entry: Entry) {
  claim @customer == old @customer and @region == old @region
  claim @owed == old @owed + entry.effect()
  claim if entry.kind is :dispute { @is_more_disputed_than(old self) }
  claim @follows(old self, entry)

  // An allocation is put down for just what left the unapplied credits.
  claim @allocated
    == old @allocated + if entry.kind is :allocation { [old @unapplied - @unapplied] } else { [] }

  // A resolution that has an amount ends no more than that, over all the invoices.
  claim if entry.kind is :resolution and entry.amount > 0 {
    @in_dispute() >= old @in_dispute() - entry.amount
  }

  match entry.kind {
    :invoice(due) => @raise(entry, due)
    :payment | :credit_note => @receive(entry)
    :allocation => {
      moved = @allocate(entry)
      @allocated.push(moved)
    }
    :dispute => if @find(entry.invoice) is some(at) { @invoices[at].dispute(entry.amount) }
    :resolution => if @find(entry.invoice) is some(at) {
      @invoices[at].resolve(entry.amount, entry.dated)
    }
  }
}

// A new invoice takes the money that came ahead of it, starting with what has waited longest.
fn Account.raise(edit self, entry: Entry, due: Day) {
  proved require entry.kind == :invoice(due)
  claim (@customer, @region, @owed) == (old @customer, old @region, old @owed + entry.amount)
  claim @follows(old self, entry)

  taken = min(entry.amount, @earmarked.get(entry.invoice) else 0)
  var invoice = Invoice(entry, due), at = 0
  while at < @credits.size and invoice.open.total > entry.amount - taken {
    invariant has_passed(@credits, at, old @credits, entry)
    invariant invoice.is_raised_by(entry, due, prepaid(passed(@credits, at, old @credits), entry))
    invariant adds_prepayments(
      @payment_parts,
      old @payment_parts,
      passed(@credits, at, old @credits),
      entry,
      due,
    )

    if @credits[at].invoice == entry.invoice {
      @credits[at].amount -= apply(@credits[at], edit invoice, edit @payment_parts, entry.recorded)
    }

    if @credits[at].amount == 0 { _ = @credits.remove(at) } else { at += 1 }
  }

  proof {
    the_rest_give_nothing(
      @payment_parts,
      old @payment_parts,
      old @credits,
      passed(@credits, at, old @credits).size,
      entry,
      due,
    )
    what_is_left(@credits, old @credits, entry)
  }

  if taken > 0 { @earmarked[entry.invoice] -= taken }
  @unapplied -= taken
  @owed += entry.amount
  prove invoice.open.total == 0 or every credit in @credits { credit.invoice != entry.invoice }
  @invoices.push(invoice)
}

// Whatever the entry's invoice can't take is left unapplied.
fn Account.receive(edit self, entry: Entry) {
  proved require entry.kind is :payment | :credit_note
  claim @follows(old self, entry)

  var credit = Credit {
    receipt: @receipts,
    invoice: entry.invoice,
    is_payment: entry.kind is :payment,
    dated: entry.dated,
    amount: entry.amount,
  }

  if @find(entry.invoice) is some(at) {
    credit.amount -= apply(credit, edit @invoices[at], edit @payment_parts, entry.recorded)
  }

  if credit.amount > 0 {
    @earmarked.get_or_insert(credit.invoice, 0) += credit.amount
    @credits.push(credit)
  }

  @receipts += 1
  @unapplied += credit.amount
  @owed -= entry.amount
}

// Moves unapplied credit to the entry's invoice, as far as that can take it, and returns how much.
fn Account.allocate(edit self, entry: Entry) -> Cents {
  proved require entry.kind is :allocation
  claim (@customer, @region, @owed) == (old @customer, old @region, old @owed)
  claim @follows(old self, entry)

  at = @find(entry.invoice) else return 0
  taken = min(min(entry.amount, @unapplied), @invoices[at].open.total)
  var left = taken
  while left > 0 {
    invariant 0 <= left and @unapplied == old @unapplied - (taken - left)
    invariant identical(@invoices, (old @invoices).with_item_at(at, @invoices[at]))
    invariant @invoices[at].follows((old @invoices)[at], entry, taken - left)
    invariant every end: Account {
      if end.allocates(self, at, entry.dated, left) {
        end.allocates(old self, at, entry.dated, taken)
      }
    }

    left -= @draw(at, entry, left)
  }

  taken
}

// Puts up to `most` of the next credit toward an invoice, and returns how much that was.
fn Account.draw(edit self, at: Size, entry: Entry, most: Cents) -> Cents {
  proved require entry.kind is :allocation
  proved require at < @invoices.size and 0 < most <= min(@unapplied, @invoices[at].open.total)
  claim 0 < result <= most and result == old @unapplied - @unapplied
  claim @draws(old self, at, entry.dated, most)
  claim @invoices[at].follows((old @invoices)[at], entry, result)

  from = next_credit(@credits, entry.dated, most)
  share = Credit { ..@credits[from], amount: min(most, @credits[from].amount) }
  taken = apply(share, edit @invoices[at], edit @payment_parts, entry.recorded)
  @earmarked[share.invoice] -= taken
  @credits[from].amount -= taken
  if @credits[from].amount == 0 { _ = @credits.remove(from) }
  @unapplied -= taken
  taken
}

// A file doesn't say which credit an allocation means. The likeliest has its date, or failing that
// its amount, and a tie goes to the one that has waited longest.
fn next_credit(credits: [Credit], dated: Day, amount: Cents) -> Size {
  credits.find_where(it => it.dated == dated and it.amount == amount)
    else credits.find_where(it => it.dated == dated)
    else credits.find_where(it => it.amount == amount)
    else 0
}

// Returns how much of the credit the invoice took.
fn apply(credit: Credit, edit invoice: Invoice, edit parts: List<PaymentPart>, day: Day) -> Cents {
  paid = invoice.settle(credit.amount, credit.is_payment, day)
  if credit.is_payment and paid.total > 0 {
    parts.push(PaymentPart {
      receipt: credit.receipt,
      invoice: invoice.number,
      due: invoice.due,
      paid_on: credit.dated,
      paid,
    })
  }

  paid.total
}

// The search starts from the end, since most entries are about recent invoices.
fn Account.find(self, number: Str) -> Size? {
  @invoices.find_last_where(invoice => invoice.number == number)
}
