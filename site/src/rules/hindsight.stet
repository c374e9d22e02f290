// The charts don't rebuild the books for each of their dates. They look back from the chosen day's
// invoices, and this is the proof that they see what the books really said then.
import ./account { Account }
import ./bands { Band, held_in, open_in }
import ./books { Books, agrees_with, entries_of, rebuild }
import ./disputes { adding_none_counts, replaying_keeps_disputes }
import ./ledger { Day, Entry }
import ./order { goes_before, in_order, in_order_sorts, is_in_order, with_entry }

part proofs/hindsight

// This holds of each customer, and so of any group of them.
pub proof fn looking_back_gives_the_old_bands(ledger: [Entry], then: Day, day: Day, band: Band) {
  spec now = rebuild(ledger, day)
  spec past = rebuild(ledger, then)

  require then <= day

  claim every account in now.accounts { looks_back_to(account, past, then, band) }
  claim every account in past.accounts { is_still_on(account, now) }

  the_past_is_a_part(ledger, then, day)
  books_look_back(now, past, then, band)
}

// Looking back, an account has what it then had in the band, which is nothing if it wasn't there.
spec fn looks_back_to(account: Account, past: Books, then: Day, band: Band) -> Bool {
  earlier = past.accounts.first_where(it => it.customer == account.customer)
    else return held_by(account, then, band) == 0
  earlier.region == account.region
    and held_by(account, then, band) == open_in(earlier.invoices, then, band)
}

spec fn held_by(account: Account, day: Day, band: Band) -> Int {
  account.invoices.sum(invoice => held_in(invoice, day, band))
}

spec fn is_still_on(account: Account, now: Books) -> Bool {
  any it in now.accounts { it.customer == account.customer }
}
