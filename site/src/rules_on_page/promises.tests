// What a promise does to the call list while it waits, and once it is kept, broken or replaced.
import test_tabs { BrowserTab, css }
import ../testing/ledgers { birch_promises, old_debt_ledger, slipping_ledger }
import ../testing/shown {
  saved_list, shown_holds, shown_list, shown_list_on, shown_notes, shown_promises,
}
import ../testing/steps { choose, go_to, open_calls, open_in, open_with }

with test_tabs

// Birch has promised $3,000 by February 15, and is chosen.
fn open_promised(entries: [Text], calls: [Text]) -> BrowserTab {
  tab = open_with(slipping_ledger, rows: entries)
  open_calls(tab, [birch_promises] + calls)
  choose(tab, "Birch")
  tab
}

const first_payment = "2027-02-10,,Birch,North,payment,,1000.00,,"
const cedar_promises = "2027-02-12,Cedar,2027-02-26,700.00,2027-02-12,"

test "a promise lowers what's chased while it waits, and puts its customer first once it breaks" {
  set_time_limit(120s)
  tab = open_promised([], [])
  expect shown_list_on(tab, "2027-01-31") == "Ash, +61 days, $10,000.00, Birch, +30 days, $4,000.00"
  expect shown_promises(tab).is_empty()
  expect shown_list_on(tab, "2027-02-07") == "Ash, +68 days, $10,000.00"
  expect shown_holds(tab) == ["Birch until Feb 8, 2027"]
  expect shown_list_on(tab, "2027-02-08") == "Ash, +69 days, $10,000.00, Birch, +38 days, $1,000.00"
  expect tab.is_visible("2 calls for $11,000.00.")
  expect tab.has_text(css(".verdict"), "Call about $1,000.00, which leaves out $3,000.00 that's")
  expect shown_list_on(tab, "2027-02-18") == "Ash, +79 days, $10,000.00, Birch, +48 days, $1,000.00"
  expect shown_promises(tab) == ["Waiting $0.00 of $3,000.00"]
  expect shown_list_on(tab, "2027-02-19")
    == "Birch, Broken promise, +49 days, $4,000.00, Ash, +80 days, $10,000.00"
  expect shown_promises(tab) == ["Broken $0.00 of $3,000.00"]
  expect tab.has_text(css(".verdict"), "Broken promise: call about $4,000.00.")
  expect saved_list(tab) == ["Birch,North,0,49,4000.00", "Ash,North,0,80,10000.00"]
}

test "a broken promise is kept by a payment that's recorded later, but not by a credit note" {
  set_time_limit(120s)
  ash = "Ash, +83 days, $10,000.00"
  (row, state, list) = each(
    ("2027-02-15,Birch,North,payment", "Kept $3,000.00", "{ash}, Birch, +48 days, $1,000.00"),
    ("2027-02-16,Birch,North,payment", "Kept late $3,000.00", "{ash}, Birch, +49 days, $1,000.00"),
    (
      "2027-02-15,Birch,North,credit_note",
      "Broken $1,000.00",
      "Birch, Broken promise, +52 days, $1,000.00, {ash}",
    ),
  )
  tab = open_promised([first_payment, "2027-02-22,{row},B1,2000.00,,"], [])
  expect shown_list_on(tab, "2027-02-10") == "Ash, +71 days, $10,000.00, Birch, +40 days, $1,000.00"
  expect shown_promises(tab) == ["Waiting $1,000.00 of $3,000.00"]
  for _ in 0..2 {
    expect shown_list_on(tab, "2027-02-21")
      .starts_with("Birch, Broken promise, +51 days, $3,000.00, Ash")
    expect shown_promises(tab) == ["Broken $1,000.00 of $3,000.00"]
    expect shown_list_on(tab, "2027-02-22") == list
      and shown_promises(tab) == ["{state} of $3,000.00"]
  }
}

test "a new promise replaces a waiting one, and takes that day's payment" {
  set_time_limit(120s)
  tab = open_promised([first_payment], ["2027-02-10,Birch,2027-02-11,4000.00,2027-02-25,"])
  expect shown_list_on(tab, "2027-02-28") == "Ash, +89 days, $10,000.00"
  expect shown_promises(tab) == ["Waiting $1,000.00 of $4,000.00", "Replaced $0.00 of $3,000.00"]
  expect shown_holds(tab) == ["Birch while all that's overdue is promised"]
  expect shown_list_on(tab, "2027-03-01")
    .starts_with("Birch, Broken promise, +59 days, $3,000.00, Ash")
  expect shown_promises(tab) == ["Broken $1,000.00 of $4,000.00", "Replaced $0.00 of $3,000.00"]
}

test "a broken promise lists someone who's too new to rank, and a call only puts it on hold" {
  set_time_limit(120s)
  tab = open_promised([], [cedar_promises, "2027-02-22,Birch,2027-02-23,,,No answer"])
  cedar = "Cedar, Broken promise, $700.00"
  go_to(tab, "2027-02-15")
  expect shown_holds(tab) == ["Cedar until Feb 26, 2027, and while all that's overdue is promised"]
  expect tab.count(css(".unranked")) == 0
  expect shown_list_on(tab, "2027-02-16")
    == "{cedar}, Ash, +77 days, $10,000.00, Birch, +46 days, $1,000.00"
  expect tab.count(css(".unranked")) == 0 and saved_list(tab)[0] == "Cedar,North,,,700.00"
  expect shown_list_on(tab, "2027-02-19")
    == "Birch, Broken promise, +49 days, $4,000.00, {cedar}, Ash, +80 days, $10,000.00"
  expect shown_list_on(tab, "2027-02-22") == "{cedar}, Ash, +83 days, $10,000.00"
  expect shown_holds(tab) == ["Birch until Feb 23, 2027"]
  expect shown_list_on(tab, "2027-02-23")
    == "Birch, Broken promise, +53 days, $4,000.00, {cedar}, Ash, +84 days, $10,000.00"
  expect shown_promises(tab) == ["Broken $0.00 of $3,000.00"]
  choose(tab, "Cedar")
  expect tab.has_text(css(".verdict"), "the last 60 days. Broken promise: call about $700.00.")
}

test "a dispute moves a broken promise down the list, or off it" {
  set_time_limit(120s)
  (disputed, birch) =
    each(("3500.00", "Birch, Broken promise, +6 days, $500.00, "), ("4000.00", ""))
  tab = open_promised(["2027-02-10,,Birch,North,dispute,B1,{disputed},,"], [cedar_promises])
  expect shown_list_on(tab, "2027-02-19")
    == "Cedar, Broken promise, $700.00, {birch}Ash, +80 days, $10,000.00"
  expect shown_promises(tab) == ["Broken $0.00 of $3,000.00"] and shown_holds(tab).is_empty()
}

test "“Broken promise” takes the place of “New this week”, which calls don't otherwise change" {
  set_time_limit(120s)
  tab = open_with(slipping_ledger)
  open_calls(tab, [
    "2027-01-05,Birch,2027-01-06,1.00,2027-01-05,", "2027-01-10,Birch,2027-01-11,,,",
  ])
  expect shown_list_on(tab, "2027-01-08").ends_with("Birch, New this week, +7 days, $3,999.00")
  expect shown_list_on(tab, "2027-01-09").starts_with("Birch, Broken promise, +8 days")
  expect shown_list_on(tab, "2027-01-14").starts_with("Birch, Broken promise, +13 days, $4,000.00")
  open_calls(tab, ["2027-01-12,Birch,2027-01-13,1.00,2027-01-20,"])
  expect shown_list_on(tab, "2027-01-14").ends_with("Birch, New this week, +13 days, $3,999.00")
}

const cedar_and_birch = "Cedar, Old debt, $700.00, Birch"

// Ash has hardly slipped and has no old debt, so only their promise lists them. It breaks on
// February 19.
fn open_unanswered(rows: [Text], calls: [Text]) -> BrowserTab {
  tab = open_with(old_debt_ledger.replace("5000.00,2026-11-30", "5000.00,2027-01-01"), rows: rows)
  earlier: List<Text> = [
    "2027-02-02,Ash,2027-02-09,5000.00,2027-02-15,",
    "2027-02-22,Ash,2027-02-24,,,No answer",
  ]
  open_calls(tab, earlier + calls)
  tab
}

test "“No answer” only puts a broken promise on hold, until the date to call again" {
  set_time_limit(120s)
  tab = open_unanswered([], [])
  choose(tab, "Ash")
  ash = "Ash, Broken promise, +2 days, $5,000.00"
  expect shown_list_on(tab, "2027-02-21") == "{ash}, {cedar_and_birch}, +51 days, $4,000.00"
  for (day, slip) in [("2027-02-22", 52), ("2027-02-23", 53)] {
    expect shown_list_on(tab, day) == "{cedar_and_birch}, +{slip} days, $4,000.00"
    expect shown_holds(tab) == ["Ash until Feb 24, 2027"]
    expect tab.has_text(css(".verdict"), "On hold until Feb 24, 2027.")
  }

  for (day, slip) in [("2027-02-24", 54), ("2027-03-01", 59)] {
    expect shown_list_on(tab, day) == "{ash}, {cedar_and_birch}, +{slip} days, $4,000.00"
    expect tab.is_visible("3 calls for $9,700.00.") and shown_holds(tab).is_empty()
  }
}

test "what's left of a broken promise is chased after a part payment" {
  set_time_limit(120s)
  tab = open_unanswered(["2027-02-25,,Ash,North,payment,A1,4500.00,,"], [])
  expect shown_list_on(tab, "2027-03-01")
    == "Ash, Broken promise, +2 days, $500.00, {cedar_and_birch}, +59 days, $4,000.00"
}

test "the chase ends once it's all paid, disputed or promised again" {
  set_time_limit(120s)
  (rows, calls): (List<Text>, List<Text>) = each(
    (["2027-02-25,,Ash,North,payment,A1,5000.00,,"], []),
    (["2027-02-25,,Ash,North,dispute,A1,5000.00,,"], []),
    ([], ["2027-02-25,Ash,2027-02-26,5000.00,2027-03-10,"]),
  )
  tab = open_unanswered(rows, calls)
  expect shown_list_on(tab, "2027-03-01") == "{cedar_and_birch}, +59 days, $4,000.00"
    and shown_holds(tab).is_empty()
}

test "a broken promise is chased for the last cent that credit leaves, and then holds nobody" {
  set_time_limit(120s)
  ledger = old_debt_ledger.replace("5000.00,2026-11-30", "5000.00,2027-01-01")
  others = "{cedar_and_birch}, +59 days, $4,000.00"
  tab = open_with(ledger, rows: ["2027-02-25,,Ash,North,credit_note,,4999.99,,"])
  open_calls(tab, ["2027-02-02,Ash,2027-02-09,5000.00,2027-02-15,"])
  expect shown_list(tab) == "Ash, Broken promise, +2 days, $0.01, {others}"

  open_in(tab, ledger, rows: ["2027-02-25,,Ash,North,credit_note,,5000.00,,"])
  choose(tab, "Ash")
  expect shown_list(tab) == others and shown_holds(tab).is_empty()
  expect shown_promises(tab) == ["Broken $0.00 of $5,000.00"]
  open_calls(tab, ["2027-02-26,Ash,2027-03-05,,,Called again"])
  expect shown_notes(tab)[0] == "Called again" and shown_holds(tab).is_empty()
}
