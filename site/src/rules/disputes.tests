import ./examples { Step, entry, history, ledger_of }

// Steps and the end of what's recent fall on every tenth day, so this sees the books after each.
test "a customer is never worse off than if a dispute hadn't been raised" (steps: List<Step>) {
  set_time_limit(120s)

  // In dollars, the debts are large enough to be listed once they're old.
  scale = each(1, 100)
  entries = ledger_of(steps).map(it => Entry { ..it, amount: it.amount * scale })
  for day in 100..=320 by 10 {
    accounts = rebuild(entries, day).accounts
    for at, raised in entries {
      if raised.kind is not :dispute { continue }
      undisputed = rebuild(entries[..at] + entries[at + 1..], day).accounts
      expect accounts.map(it => it.owed) == undisputed.map(it => it.owed)
      rows_without = CallList(undisputed, Diary.blank(day)).listed
      for place, row in CallList(accounts, Diary.blank(day)).listed {
        was = rows_without.find_where(it => it.customer == row.customer)
          else panic("a dispute put {row.customer} on the list")
        expect row.slip() <= rows_without[was].slip()
        expect row.to_chase <= rows_without[was].to_chase
        expect if row.customer == raised.customer { place >= was } else { row == rows_without[was] }
      }
    }
  }
}

test "disputed money that was paid long ago doesn't put a slow payer on the list" {
  without = history(0)
    + history(40).map(it => Entry { ..it, invoice: "slow {it.invoice}" })
    + [entry(100, :invoice(160), "A", 1000)]
  disputes = List.filled_by(5, at => entry(20, :dispute, "slow H{at}", 1000))
  ledger = each(without, without + disputes)
  expect [200, 206, 207].map(
    day => CallList(rebuild(ledger, day).accounts, Diary.blank(day)).listed.size
  ) == [0, 0, 1]
}

// Without the second dispute, the first resolution would end it all, and the clock start on
// day 150.
test "money that a resolution leaves disputed can't have its clock started before that date" {
  without = history(0) + [
    entry(70, :invoice(100), "A", 2000),
    entry(101, :dispute, "A", 1000),
    entry(150, :resolution, "A", 1000),
    entry(155, :payment, "A", 1000),
    Entry { ..entry(160, :resolution, "A", 0), dated: 110 },
  ]
  ledger = each(without, without + [entry(102, :dispute, "A", 1000)])
  expect CallList(rebuild(ledger, 220).accounts, Diary.blank(220)).listed.map(row => row.slip())
    == [70]
}
