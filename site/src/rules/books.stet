import ./account { Account }
import ./ledger { Day, Entry }

// Everything that was known at the end of `day`. The page's figures are all read from one of these,
// and never from the ledger, which is how later entries are kept out of them.
pub type Books {
  pub readonly day: Day,
  pub readonly entries: List<Entry>,
  pub readonly accounts: List<Account>,
}
  claim every entry in @entries { entry.recorded <= @day }
  // The total owed is all that was invoiced, less all that was paid or credited.
  claim @accounts.sum(account => account.owed) == @entries.sum(entry => entry.effect())

pub fn rebuild(ledger: [Entry], day: Day) -> Books {
  claim result.day == day
  claim is_permutation(result.entries, ledger.filter(entry => entry.recorded <= day))

  replay(ledger.filter(entry => entry.recorded <= day), day)
}

fn replay(take entries: List<Entry>, day: Day) -> Books {
  proved require every entry in entries { entry.recorded <= day }

  // A day's invoices go first, so that its other entries can find them.
  entries.sort_by(entry => (entry.recorded, entry.kind is not :invoice(_)))
  var accounts = Map<Text, Account>()
  for entry in entries {
    accounts.get_or_insert(entry.customer, Account(entry.customer, entry.region)).record(entry)
  }

  Books { day, entries, accounts: accounts.values() }
}

// Two ledgers that differ only in what was recorded after a day give the same books for that day.
pub proof fn later_entries_change_nothing(one: [Entry], other: [Entry], day: Day) {
  require identical(
    one.filter(entry => entry.recorded <= day),
    other.filter(entry => entry.recorded <= day),
  )
  claim identical(rebuild(one, day), rebuild(other, day))
}
