// The charts don't rebuild the books for each of their dates. They look back from the chosen day's
// invoices, and this is the proof that they see what the books really said then.
import ./account { Account }
import ./bands { Band, held_in, open_in }
import ./books { Books, agrees_with, entries_of, rebuild }
import ./disputes { adding_none_counts, replaying_keeps_disputes }
import ./history { each_cent_is_in_one_band }
import ./invoice { Invoice }
import ./ledger { Day, Entry }
import ./order { goes_before, in_order, in_order_sorts, is_in_order, with_entry }
import ./peak { is_peak_day, total_open }

part proofs/hindsight, proofs/old_totals

// This holds of each customer, and so of any group of them.
pub proof fn looking_back_gives_the_old_bands(ledger: [Entry], then: Day, day: Day, band: Band) {
  spec now = rebuild(ledger, day)
  spec past = rebuild(ledger, then)

  require then <= day

  claim every account in now.accounts { looks_back_to(account, past, then, band) }
  claim every account in past.accounts { is_still_on(account, now) }

  the_past_is_a_part(ledger, then, day)
  books_look_back(now, past, then, band)
}

// Looking back, an account has what it then had in the band, which is nothing if it wasn't there.
spec fn looks_back_to(account: Account, past: Books, then: Day, band: Band) -> Bool {
  earlier = past.accounts.first_where(it => it.customer == account.customer)
    else return held_by(account, then, band) == 0
  earlier.region == account.region
    and held_by(account, then, band) == open_in(earlier.invoices, then, band)
}

spec fn held_by(account: Account, day: Day, band: Band) -> Int {
  account.invoices.sum(invoice => held_in(invoice, day, band))
}

spec fn is_still_on(account: Account, now: Books) -> Bool {
  any it in now.accounts { it.customer == account.customer }
}

// The region and the customer that the page can be narrowed to.
pub data Choice { region: Text?, customer: Text? }

spec fn Choice.includes(self, account: Account) -> Bool {
  (@region is none or @region == account.region)
    and (@customer is none or @customer == account.customer)
}

// The totals that the peak is picked from are what the five bands came to on each day.
pub proof fn looking_back_gives_the_old_total(
  ledger: [Entry],
  then: Day,
  day: Day,
  chosen: Choice,
) {
  spec now = rebuild(ledger, day)
  spec past = rebuild(ledger, then)

  require then <= day

  claim total_open(invoices_of(now.accounts, chosen), then)
    == in_five_bands(invoices_of(past.accounts, chosen), then)

  the_past_is_a_part(ledger, then, day)
  totals_look_back(now, past, then, chosen)
}

// A date's peak is what the books' bands came to on the peak's day, and a later date's is no lower.
pub proof fn the_peak_never_falls(
  ledger: [Entry],
  first: Day,
  then: Day,
  day: Day,
  old_peak: Day,
  new_peak: Day,
  chosen: Choice,
) {
  spec now = invoices_of(rebuild(ledger, day).accounts, chosen)
  spec past = invoices_of(rebuild(ledger, then).accounts, chosen)
  spec at_old_peak = invoices_of(rebuild(ledger, old_peak).accounts, chosen)

  require then <= day
  require is_peak_day(old_peak, past, first, then) and is_peak_day(new_peak, now, first, day)

  claim total_open(past, old_peak) == in_five_bands(at_old_peak, old_peak)
  claim total_open(now, new_peak) >= in_five_bands(at_old_peak, old_peak)

  looking_back_gives_the_old_total(ledger, old_peak, then, chosen)
  looking_back_gives_the_old_total(ledger, old_peak, day, chosen)
}

spec fn invoices_of(accounts: [Account], chosen: Choice) -> [Invoice] {
  accounts.filter(it => chosen.includes(it)).flat_map(it => it.invoices)
}

spec fn in_five_bands(invoices: [Invoice], day: Day) -> Int {
  open_in(invoices, day, :current)
    + open_in(invoices, day, :to_30)
    + open_in(invoices, day, :to_60)
    + open_in(invoices, day, :to_90)
    + open_in(invoices, day, :over_90)
}
