import ./account { Account }
import ./ledger { Day, Entry }
import ./order { in_order, is_in_order, put_in_order }

part proofs/books

// Everything that was known at the end of `day`. The page's figures are all read from one of these,
// and never from the ledger, which is how later entries are kept out of them.
pub type Books {
  pub readonly day: Day,
  pub readonly entries: List<Entry>,
  pub readonly accounts: List<Account>,
}
  claim every entry in @entries { entry.recorded <= @day }
  // The total owed is all that was invoiced, less all that was paid or credited.
  claim @accounts.sum(account => account.owed) == @entries.sum(entry => entry.effect())
  // The entries are in the order in which they were recorded.
  claim is_in_order(@entries)
  // Each customer who has an entry has an account, and only one.
  claim every entry in @entries {
    any account in @accounts { account.customer == entry.customer }
  }
  claim @accounts.all_distinct(account => account.customer)
  claim every account in @accounts { agrees_with(account, entries_of(@entries, account.customer)) }

pub spec fn entries_of(entries: [Entry], customer: Str) -> [Entry] {
  entries.filter(entry => entry.customer == customer)
}

// An account has the region of its customer's earliest entry, and owes what their entries come to.
// Those entries made it what it is, and nobody else's touched it.
pub spec fn agrees_with(account: Account, own: [Entry]) -> Bool {
  opaque

  own.size > 0
    and account.region == own[0].region
    and account.owed == own.sum(it => it.effect())
    and account.comes_from(own)
}

pub fn rebuild(ledger: [Entry], day: Day) -> Books {
  claim result.day == day
  claim is_permutation(result.entries, ledger.filter(entry => entry.recorded <= day))
  claim identical(result.entries, in_order(ledger.filter(entry => entry.recorded <= day)))

  replay(ledger.filter(entry => entry.recorded <= day), day)
}

fn replay(take entries: List<Entry>, day: Day) -> Books {
  proved require every entry in entries { entry.recorded <= day }
  claim result.day == day and is_permutation(result.entries, entries)
  claim identical(result.entries, in_order(entries))

  put_in_order(edit entries)
  var accounts = Map<Text, Account>()
  for at, entry in entries {
    invariant accounts.values().sum(it => it.owed) == entries[..at].sum(it => it.effect())
    invariant are_accounts_of(accounts, entries[..at])

    spec before = accounts
    post(edit accounts, entry)
    proof posting_keeps_accounts(before, accounts, entries, at)
  }

  Books { day, entries, accounts: accounts.values() }
}

fn post(edit accounts: Map<Text, Account>, entry: Entry) {
  claim accounts.values().sum(it => it.owed)
    == (old accounts).values().sum(it => it.owed) + entry.effect()
  claim is_posted(old accounts, accounts, entry)

  accounts.get_or_insert(entry.customer, Account(entry.customer, entry.region)).record(entry)
}

// Two ledgers that differ only in what was recorded after a day give the same books for that day.
pub proof fn later_entries_change_nothing(one: [Entry], other: [Entry], day: Day) {
  require identical(
    one.filter(entry => entry.recorded <= day),
    other.filter(entry => entry.recorded <= day),
  )
  claim identical(rebuild(one, day), rebuild(other, day))
}
