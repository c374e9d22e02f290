import ./debt { Debt }
import ./invoice { Invoice }
import ./ledger { Cents, Day, Entry }

// Money that went toward one invoice. A customer's habits are read from these.
pub data Payment { invoice: Text, due: Day, paid_on: Day, part: Debt }

// Where one customer stands. `owed` is a running total that's kept apart from the invoices.
pub type Account {
  pub readonly customer: Text,
  pub readonly region: Text,
  pub readonly invoices: List<Invoice> = [],
  pub readonly payments: List<Payment> = [],
  pub readonly unapplied: Cents = 0,
  pub readonly owed: Int = 0,
}
  claim @invoices.sum(invoice => invoice.open.total) - @unapplied == @owed

pub fn Account.new(customer: Str, region: Str) -> Account { Account { customer, region } }

pub fn Account.record(edit self, entry: Entry) {
  claim @customer == old @customer and @region == old @region
  claim @owed == old @owed + entry.effect()
  claim if entry.kind is :dispute { @is_more_disputed_than(old self) }

  match entry.kind {
    :invoice(due) => {
      @invoices.push(Invoice(entry, due))
      @owed += entry.amount
    }
    :payment | :credit_note => {
      @owed -= entry.amount
      @unapplied += entry.amount
      @allocate(entry)
    }
    :allocation => @allocate(entry)
    :dispute => if @find(entry.invoice) is some(at) { @invoices[at].dispute(entry.amount) }
    :resolution => if @find(entry.invoice) is some(at) { @invoices[at].resolve(entry.dated) }
  }
}

// Moves unapplied credit to the entry's invoice. Whatever that can't take stays unapplied.
fn Account.allocate(edit self, entry: Entry) {
  at = @find(entry.invoice) else return
  part = @invoices[at].settle(min(entry.amount, @unapplied), entry)
  @unapplied -= part.total
  if entry.kind is :credit_note or part.total == 0 { return }

  due = @invoices[at].due
  @payments.push(Payment { invoice: entry.invoice, due, paid_on: entry.dated, part })
}

// The search starts from the end, since most entries are about recent invoices.
fn Account.find(self, number: Str) -> Size? {
  @invoices.find_last_where(invoice => invoice.number == number)
}

// Whether this is the same account as `other`, but with as much or more of each invoice in dispute.
pub spec fn Account.is_more_disputed_than(self, other: Account) -> Bool {
  @customer == other.customer
    and @unapplied == other.unapplied
    and identical(@payments, other.payments)
    and @invoices.size == other.invoices.size
    and every at in 0..@invoices.size {
      @invoices[at].due == other.invoices[at].due
        and @invoices[at].open.is_more_disputed_than(other.invoices[at].open)
    }
}
