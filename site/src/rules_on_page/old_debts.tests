// Old debts that the average hides: who is listed for one, and where.
import test_tabs { css }
import ../testing/ledgers { old_debt_ledger, usually_on_time }
import ../testing/shown { saved_list, shown_holds, shown_list, shown_old_debt, shown_too_new }
import ../testing/steps { choose, go_to, open_calls, open_in, open_with }

with test_tabs

const ash = "Ash, Old debt, +4 days, $5,000.00"
const birch = "Birch, +59 days, $4,000.00"
const cedar = "Cedar, Old debt, $700.00"

const ash_owes_more = "2027-01-27,,Ash,North,invoice,A3,2000.00,2027-02-26,"
const cedar_owes_more = "2027-01-16,,Cedar,North,invoice,C2,9000.00,2027-02-15,"

test "the panel gives what's over 90 days overdue, less credits and what's promised" {
  set_time_limit(120s)
  tab = open_with(old_debt_ledger, rows: [
    ash_owes_more,
    "2027-02-10,,Ash,North,payment,,1000.00,,",
  ])
  choose(tab, "Ash")
  expect shown_old_debt(tab) == ["$4,000.00 of old debt"]
  open_calls(tab, ["2027-02-22,Ash,2027-02-23,3999.99,2027-03-10,"])
  expect tab.has_text(css(".verdict"), ". They have $0.01 of old debt, over 90 days overdue.")
  go_to(tab, "2027-02-28")
  expect shown_old_debt(tab).is_empty()
  choose(tab, "Cedar")
  expect shown_old_debt(tab) == ["$700.00 of old debt"]
}

test "old debts are listed, counted and saved ahead of the ranking by slip" {
  set_time_limit(120s)
  tab = open_with(old_debt_ledger)
  expect shown_list(tab) == "{ash}, {cedar}, {birch}" and shown_too_new(tab).is_empty()
  expect tab.is_visible("3 calls for $9,700.00.")
  expect tab.is_visible("Old debts, then by slip from usual delay.")
  expect saved_list(tab)
    == ["Ash,North,0,4,5000.00", "Cedar,North,,,700.00", "Birch,North,0,59,4000.00"]
  go_to(tab, "2027-02-28")
  expect shown_list(tab) == "{cedar}, Birch, +58 days, $4,000.00"
}

test "the order goes by the old debt and then the name, and the row has all that's to chase" {
  set_time_limit(120s)
  (amount, shown, list) = each(
    ("700.00", "$700.00", "{ash}, Cedar, Old debt, $9,700.00"),
    ("5000.00", "$5,000.00", "{ash}, Cedar, Old debt, $14,000.00"),
    ("5000.01", "$5,000.01", "Cedar, Old debt, $14,000.01, {ash}"),
  )
  tab = open_with(old_debt_ledger.replace("C1,700.00", "C1,{amount}"), rows: [cedar_owes_more])
  expect shown_list(tab) == "{list}, {birch}"
  choose(tab, "Cedar")
  expect shown_old_debt(tab) == ["{shown} of old debt"]
}

test "it takes $100.00 of old debt to be listed" {
  set_time_limit(120s)
  tab = open_with(old_debt_ledger, rows: ["2027-02-10,,Cedar,North,payment,C1,600.00,,"])
  expect shown_list(tab) == "{ash}, Cedar, Old debt, $100.00, {birch}"
    and shown_too_new(tab).is_empty()
  open_in(tab, old_debt_ledger, rows: ["2027-02-10,,Cedar,North,payment,C1,600.01,,"])
  expect shown_list(tab) == "{ash}, {birch}" and shown_too_new(tab) == ["Cedar"]
}

test "unapplied credit comes off the old debt first, and puts nobody on hold" {
  set_time_limit(120s)
  (paid, left, list) = each(
    ("4500.00", "$500.00", "{cedar}, Ash, Old debt, +4 days, $2,500.00, {birch}"),
    ("4950.00", "$50.00", "{cedar}, {birch}"),
  )
  tab = open_with(old_debt_ledger, rows: [ash_owes_more, "2027-02-10,,Ash,North,payment,,{paid},,"])
  expect shown_list(tab) == list and shown_holds(tab).is_empty()
  choose(tab, "Ash")
  expect shown_old_debt(tab) == ["{left} of old debt"]
}

test "a promise comes off the old debt first" {
  tab = open_with(old_debt_ledger, rows: [ash_owes_more])
  open_calls(tab, ["2027-02-22,Ash,2027-02-23,4500.00,2027-03-10,"])
  expect shown_list(tab) == "{cedar}, Ash, Old debt, +4 days, $2,500.00, {birch}"
  expect shown_holds(tab).is_empty()
}

test "someone who's kept off the list by a promise is on hold, with just what's promised" {
  set_time_limit(120s)
  (again, amount, reason) = each(
    ("02-23", "5000.00", "while their old debt is promised"),
    (
      "03-02",
      "4900.01",
      "until Mar 2, 2027, and while all but $99.99 of their old debt is promised",
    ),
    ("02-23", "7000.00", "while all that's overdue is promised"),
  )
  tab = open_with(old_debt_ledger, rows: [ash_owes_more])
  open_calls(tab, ["2027-02-22,Ash,2027-{again},{amount},2027-03-10,"])
  expect shown_list(tab) == "{cedar}, {birch}" and shown_holds(tab) == ["Ash {reason}"]
  choose(tab, "Ash")
  expect tab.has_text(css(".verdict"), "has slipped by 4 days. On hold {reason}.")
  expect tab.screen().contains("all that's overdue") == (amount == "7000.00")
}

test "someone who's too new, and has promised their old debt, is named only as on hold" {
  tab = open_with(old_debt_ledger, rows: [cedar_owes_more])
  open_calls(tab, ["2027-02-22,Cedar,2027-02-23,700.00,2027-03-10,"])
  expect shown_list(tab) == "{ash}, {birch}" and shown_too_new(tab).is_empty()
  expect shown_holds(tab) == ["Cedar while their old debt is promised"]
}

test "a promise of $1.00 holds someone who's too new only if their old debt would list them" {
  set_time_limit(120s)
  (oldest, promised, holds, too_new): (Text, Text, List<Text>, List<Text>) = each(
    ("100.00", "1.00", ["Cedar while all but $99.00 of their old debt is promised"], []),
    ("99.99", "1.00", [], ["Cedar"]),
    ("99.99", "9099.99", ["Cedar while all that's overdue is promised"], []),
  )
  tab = open_with(old_debt_ledger.replace("C1,700.00", "C1,{oldest}"), rows: [cedar_owes_more])
  open_calls(tab, ["2027-02-22,Cedar,2027-02-23,{promised},2027-03-30,"])
  expect shown_list(tab) == "{ash}, {birch}"
  expect shown_holds(tab) == holds and shown_too_new(tab) == too_new
  if not too_new.is_empty() {
    choose(tab, "Cedar")
    expect shown_old_debt(tab) == ["$98.99 of old debt"]
  }
}

test "a broken promise keeps its own place and mark" {
  set_time_limit(120s)
  (name, list) = each(
    ("Birch", "Birch, Broken promise, +59 days, $4,000.00, {ash}, {cedar}"),
    ("Cedar", "Cedar, Broken promise, $700.00, {ash}, {birch}"),
  )
  tab = open_with(old_debt_ledger)
  open_calls(tab, ["2027-02-01,{name},2027-02-08,500.00,2027-02-15,"])
  expect shown_list(tab) == list and tab.is_visible("Broken promises, old debts, then by slip.")
}

test "someone who was listed for old debt isn't new once they've slipped" {
  tab = open_with(old_debt_ledger, rows: ["2027-04-30,,Cedar,North,payment,C1,700.00,,"])
  go_to(tab, "2027-04-01")
  expect shown_list(tab).starts_with("Ash, Old debt, +5 days")
  go_to(tab, "2027-04-02")  // A2's payment has left the average.
  expect shown_list(tab) == "{cedar}, Ash, +123 days, $5,000.00, Birch, +91 days, $4,000.00"
}

test "a dispute that hides a slip leaves the old debt listed, but doesn't move it up" {
  set_time_limit(120s)
  elm = "2027-01-16,,Elm,North,invoice,E1,100.00,2027-02-15,"
  tab = open_with(old_debt_ledger.replace("4000.00,2027-01-01", "4000.00,2026-11-01"), rows: [
    usually_on_time("Elm"),
    elm,
    "2027-02-20,,Birch,North,dispute,B1,3800.00,,",
  ])
  expect shown_list(tab)
    == "{ash}, {cedar}, Elm, +14 days, $100.00, Birch, Old debt, +6 days, $200.00"
}
