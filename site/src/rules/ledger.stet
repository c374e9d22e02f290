// A ledger is a list of entries, and everything on the page is worked out from one.
import unicode

// A date, as its number of days after 1970-01-01.
pub type Day = Int

// An amount of money that can't be negative. A balance, which can, is a plain Int of cents.
pub type Cents = Int where it >= 0

// The same money, as a file has it.
pub type Dollars = Decimal(2)

// The most that a promise can be for, or that a file's entries can come to, is $100 billion.
pub const most_cents = 100_000_000_000_00

pub type Kind =
  | invoice(due: Day)
  | payment
  | credit_note
  | allocation  // Unapplied credit is put toward an invoice.
  | dispute
  | resolution  // This much of an invoice's dispute ends, or all of it if the amount is 0.

// `dated` is when the thing happened, and `recorded` is when the books heard of it, which may be
// later. `invoice` is the number of the invoice that the entry is about, and is empty for money
// that came with none.
pub data Entry {
  recorded: Day,
  dated: Day,
  customer: Text,
  region: Text,
  kind: Kind,
  invoice: Text,
  amount: Cents,
  note: Text = "",
}

// What the entry adds to the total owed. It's the control total that the bands have to agree with,
// so it knows nothing of how money is matched to invoices.
pub fn Entry.effect(self) -> Int {
  match @kind {
    :invoice(_) => @amount
    :payment | :credit_note => -@amount
    :allocation | :dispute | :resolution => 0
  }
}

// Turkish pairs I with ı and İ with i, which `name_key` doesn't, so all four count as one letter.
pub fn without_capitals(name: Str) -> Text {
  unicode.name_key(name).replace("ı", "i").replace("i\u{307}", "i")
}
