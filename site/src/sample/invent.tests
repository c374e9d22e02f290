import ../rules/bands { Band, age, combine }
import ../rules/books { rebuild }
import ../rules/call_list { CallList }
import ../rules/diary { Diary }

const today = 20_878

test "a seed always gives the same ledger, and another seed gives another" {
  expect invent_ledger(1, today) == invent_ledger(1, today)
  expect invent_ledger(1, today) != invent_ledger(2, today)
}

test "a ledger has every kind of entry, and nothing from the future" {
  entries = invent_ledger(each(1..6), today)
  expect entries.all(entry => entry.dated <= entry.recorded <= today)
  expect entries.any(entry => entry.dated < entry.recorded)
  for kind in [Kind.payment, :credit_note, :allocation, :dispute, :resolution] {
    expect entries.any(entry => entry.kind == kind)
  }
}

test "a ledger ends with money in every band, part-paid invoices and some customers to call" {
  accounts = rebuild(invent_ledger(each(1..6), today), today).accounts
  aging = combine(accounts.map(account => age(account, today)))
  expect Band.all.all(band => aging.in_band(band) > 0)
  expect accounts.any(account => account.invoices.any(it => 0 < it.open.total < it.amount))
  expect 4 <= CallList(accounts, Diary.blank(today)).listed.size <= accounts.size / 2
}
