// The steps that carry the claims of Books through the loop in `replay`.
part of books

spec fn are_accounts_of(accounts: Map<Text, Account>, entries: [Entry]) -> Bool {
  (every entry in entries { accounts.has(entry.customer) }) and every name, account in accounts {
    account.customer == name and agrees_with(account, entries_of(entries, name))
  }
}

spec fn is_posted(before: Map<Text, Account>, after: Map<Text, Account>, entry: Entry) -> Bool {
  (every name: Text {
    name == entry.customer or identical(after.get(name), before.get(name))
  })
    and after.get(entry.customer) is some(account)
    and is_next(before.get(entry.customer), account, entry)
}

spec fn is_next(before: Account?, after: Account, entry: Entry) -> Bool {
  known = before else return after.customer == entry.customer and agrees_with(after, [entry])
  after.customer == known.customer
    and after.region == known.region
    and after.owed == known.owed + entry.effect()
    and after.follows(known, entry)
}

proof fn one_more_entry(before: Account, after: Account, own: [Entry], entry: Entry) {
  require agrees_with(before, own) and is_next(before, after, entry)
  claim agrees_with(after, own + [entry])
}

proof fn posting_keeps_accounts(
  before: Map<Text, Account>,
  after: Map<Text, Account>,
  entries: [Entry],
  at: Int,
) {
  require 0 <= at < entries.size
  require are_accounts_of(before, entries[..at]) and is_posted(before, after, entries[at])
  claim are_accounts_of(after, entries[..at + 1])

  entry = entries[at]
  own = entries_of(entries[..at], entry.customer)
  prove every name: Text {
    identical(
      entries_of(entries[..at + 1], name),
      if name == entry.customer { own + [entry] } else { entries_of(entries[..at], name) },
    )
  }

  if before.get(entry.customer) is some(known) {
    one_more_entry(known, after[entry.customer], own, entry)
  }
}
