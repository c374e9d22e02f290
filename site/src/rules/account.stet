import ./debt { Debt }
import ./invoice { Invoice }
import ./ledger { Cents, Day, Entry }

// Money that went toward one invoice. A customer's habits are read from these.
pub data Payment { invoice: Text, due: Day, paid_on: Day, part: Debt }

// Where one customer stands. `owed` is a running total that's kept apart from the invoices.
pub type Account {
  pub readonly customer: Text,
  pub readonly region: Text,
  pub readonly invoices: List<Invoice> = [],
  pub readonly payments: List<Payment> = [],
  pub readonly unapplied: Cents = 0,
  pub readonly owed: Int = 0,
}
  claim @invoices.sum(invoice => invoice.open.total) - @unapplied == @owed

pub fn Account.new(customer: Str, region: Str) -> Account { Account { customer, region } }

pub fn Account.record(edit self, entry: Entry) {
  claim @customer == old @customer and @region == old @region
  claim @owed == old @owed + entry.effect()
  claim if entry.kind is :dispute { @is_more_disputed_than(old self) }
  claim @follows(old self, entry)

  match entry.kind {
    :invoice(due) => {
      @invoices.push(Invoice(entry, due))
      @owed += entry.amount
    }
    :payment | :credit_note => {
      @owed -= entry.amount
      @unapplied += entry.amount
      @allocate(entry)
    }
    :allocation => @allocate(entry)
    :dispute => if @find(entry.invoice) is some(at) { @invoices[at].dispute(entry.amount) }
    :resolution => if @find(entry.invoice) is some(at) { @invoices[at].resolve(entry.dated) }
  }
}

// Moves unapplied credit to the entry's invoice. Whatever that can't take stays unapplied.
fn Account.allocate(edit self, entry: Entry) {
  at = @find(entry.invoice) else return
  part = @invoices[at].settle(min(entry.amount, @unapplied), entry)
  @unapplied -= part.total
  if entry.kind is :credit_note or part.total == 0 { return }

  due = @invoices[at].due
  @payments.push(Payment { invoice: entry.invoice, due, paid_on: entry.dated, part })
}

// The search starts from the end, since most entries are about recent invoices.
fn Account.find(self, number: Str) -> Size? {
  @invoices.find_last_where(invoice => invoice.number == number)
}

// Whether this is what these entries, one after another, should make of an empty account.
pub spec fn Account.comes_from(self, entries: [Entry]) -> Bool {
  last = entries.last() else return @invoices.size == 0 and @payments.size == 0 and @unapplied == 0
  any before: Account {
    before.comes_from(entries[..entries.size - 1]) and @follows(before, last)
  }
}

// Whether this is what `entry` should make of the account `before`.
pub spec fn Account.follows(self, before: Account, entry: Entry) -> Bool {
  if entry.kind is :invoice(due) {
    return @invoices.size == before.invoices.size + 1
      and identical(@invoices[..before.invoices.size], before.invoices)
      and @invoices[before.invoices.size].is_raised_by(entry, due)
      and identical(@payments, before.payments)
      and @unapplied == before.unapplied
  }

  // An entry that names none of the invoices leaves them all alone, and its money waits.
  at = before.invoices.find_last_where(invoice => invoice.number == entry.invoice)
    else return identical(@invoices, before.invoices)
      and identical(@payments, before.payments)
      and @unapplied == before.unapplied - entry.effect()

  // Any other changes just the invoice that it names, which takes as much of its money as it can.
  named = before.invoices[at]
  taken = min(offered(entry, before.unapplied), named.open.total)
  @invoices.size == before.invoices.size
    and identical(@invoices, before.invoices.with_item_at(at, @invoices[at]))
    and @invoices[at].follows(named, entry, taken)
    and @unapplied == before.unapplied - entry.effect() - taken
    and if taken > 0 and entry.kind is not :credit_note {
      @payments.size == before.payments.size + 1
        and identical(@payments[..before.payments.size], before.payments)
        and @payments[before.payments.size].is_made_by(entry, named, @invoices[at])
    } else {
      identical(@payments, before.payments)
    }
}

// The most that an entry can take off an invoice.
spec fn offered(entry: Entry, unapplied: Int) -> Int {
  match entry.kind {
    :payment | :credit_note => entry.amount
    :allocation => min(entry.amount, unapplied)
    :invoice(_) | :dispute | :resolution => 0
  }
}

// A payment is just what came off its invoice, and is timed by when it was made.
spec fn Payment.is_made_by(self, entry: Entry, before: Invoice, after: Invoice) -> Bool {
  @invoice == before.number
    and @due == before.due
    and @paid_on == entry.dated
    and @part.total == before.open.total - after.open.total
    and @part.is_part_of(before.open, after.open.total)
}

// Whether this has the same invoices and payments as `other`, but each as disputed or more so.
pub spec fn Account.is_more_disputed_than(self, other: Account) -> Bool {
  @unapplied == other.unapplied
    and @invoices.size == other.invoices.size
    and @payments.size == other.payments.size
    and (every at, it in other.invoices {
      @invoices[at].number == it.number
        and @invoices[at].due == it.due
        and @invoices[at].open.is_more_disputed_than(it.open)
    })
    and every at, it in other.payments {
      @payments[at].due == it.due
        and @payments[at].paid_on == it.paid_on
        and @payments[at].part.is_more_disputed_than(it.part)
    }
}
