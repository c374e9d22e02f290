// Short ways for tests to write entries.
import ./account { Account }
import ./ledger { Cents, Day, Entry, Kind }

pub fn entry(day: Day, kind: Kind, invoice: Str, amount: Cents, customer: Str = "Ash") -> Entry {
  Entry { recorded: day, dated: day, customer, region: "North", kind, invoice, amount }
}

pub fn account_of(entries: [Entry]) -> Account {
  var account = Account("Ash", "North")
  for next in entries { account.record(next) }
  account
}
