// Short ways for tests to write entries.
import ./account { Account }
import ./ledger { Cents, Day, Entry, Kind }

pub fn entry(day: Day, kind: Kind, invoice: Str, amount: Cents, customer: Str = "Ash") -> Entry {
  Entry { recorded: day, dated: day, customer, region: "North", kind, invoice, amount }
}

pub fn account_of(entries: [Entry]) -> Account {
  var account = Account("Ash", "North")
  for next in entries { account.record(next) }
  account
}

// Five invoices that were each paid `late` days after they were due, all by about day 50.
pub fn history(late: Int, customer: Str = "Ash") -> List<Entry> {
  var entries = List<Entry>()
  for day in 0..5 {
    entries.push(entry(day, :invoice(day + 30), "H{day}", 1000, customer: customer))
    entries.push(entry(day + 30 + late, :payment, "H{day}", 1000, customer: customer))
  }

  entries
}
