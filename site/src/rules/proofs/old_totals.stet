// The steps from each customer's old bands to a group's old total.
part of hindsight

spec fn total_then(account: Account, then: Day, chosen: Choice) -> Int {
  if chosen.includes(account) { total_open(account.invoices, then) } else { 0 }
}

spec fn banded(account: Account, then: Day, chosen: Choice) -> Int {
  if chosen.includes(account) { in_five_bands(account.invoices, then) } else { 0 }
}

spec fn share_of(past: [Account], customer: Str, then: Day, chosen: Choice) -> Int {
  earlier = past.first_where(it => it.customer == customer) else return 0
  banded(earlier, then, chosen)
}

proof fn totals_look_back(now: Books, past: Books, then: Day, chosen: Choice) {
  require identical(past.entries, up_to(now.entries, then))
  claim total_open(invoices_of(now.accounts, chosen), then)
    == in_five_bands(invoices_of(past.accounts, chosen), then)

  prove every at, account in now.accounts {
    total_then(account, then, chosen) == share_of(past.accounts, account.customer, then, chosen)
  } by {
    a_total_looks_back(now, past, at, then, chosen)
  }

  shares_add_up(now.accounts, past.accounts, then, chosen)
  totals_go_by_account(now.accounts, then, chosen)
  totals_go_by_account(past.accounts, then, chosen)
}

proof fn a_total_looks_back(now: Books, past: Books, at: Int, then: Day, chosen: Choice) {
  require identical(past.entries, up_to(now.entries, then)) and 0 <= at < now.accounts.size
  claim total_then(now.accounts[at], then, chosen)
    == share_of(past.accounts, now.accounts[at].customer, then, chosen)

  an_account_looks_back(now, past, at, then, :current)
  an_account_looks_back(now, past, at, then, :to_30)
  an_account_looks_back(now, past, at, then, :to_60)
  an_account_looks_back(now, past, at, then, :to_90)
  an_account_looks_back(now, past, at, then, :over_90)
  each_cent_is_in_one_band(now.accounts[at].invoices, then)
}

proof fn totals_go_by_account(accounts: [Account], then: Day, chosen: Choice) {
  claim total_open(invoices_of(accounts, chosen), then)
    == accounts.sum(it => total_then(it, then, chosen))
  claim in_five_bands(invoices_of(accounts, chosen), then)
    == accounts.sum(it => banded(it, then, chosen))

  if accounts.size > 0 {
    totals_go_by_account(accounts[..accounts.size - 1], then, chosen)
  }
}

// Each of the past's customers is counted once, since they have just one account now.
proof fn shares_add_up(now: [Account], past: [Account], then: Day, chosen: Choice) {
  require now.all_distinct(it => it.customer) and past.all_distinct(it => it.customer)
  require every earlier in past {
    any it in now { it.customer == earlier.customer }
  }

  decreases past.size
  claim now.sum(it => share_of(past, it.customer, then, chosen))
    == past.sum(it => banded(it, then, chosen))

  last = past.last() else return
  rest = past[..past.size - 1]
  shares_add_up(now, rest, then, chosen)
  at = now.find_where(it => it.customer == last.customer) else return
  sum_differs_at(
    now,
    at,
    it => share_of(past, it.customer, then, chosen),
    it => share_of(rest, it.customer, then, chosen),
  )
}
