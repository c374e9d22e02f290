// A payment counts once toward the usual delay, however many invoices it goes to.
import test_tabs { css }
import ../testing/ledgers { ledger_heading, usually_on_time }
import ../testing/shown { shown_list, shown_too_new }
import ../testing/steps { choose, open_with }

with test_tabs

const one_payment = """
  {ledger_heading}
  2026-05-01,,Ash,North,invoice,A1,100.00,2026-06-01,
  2026-05-01,,Ash,North,invoice,A2,100.00,2026-06-01,
  2026-05-01,,Ash,North,invoice,A3,100.00,2026-06-01,
  2026-05-01,,Ash,North,invoice,A4,100.00,2026-06-01,
  2026-05-01,,Ash,North,invoice,A5,100.00,2026-06-01,
  2026-09-01,,Ash,North,payment,,500.00,,
  2026-09-01,,Ash,North,allocation,A1,100.00,,
  2026-09-01,,Ash,North,allocation,A2,100.00,,
  2026-09-01,,Ash,North,allocation,A3,100.00,,
  2026-09-01,,Ash,North,allocation,A4,100.00,,
  2026-09-01,,Ash,North,allocation,A5,100.00,,
  2026-11-15,,Ash,North,invoice,A6,8000.00,2026-12-15,
  """

// The last payment has $100 that's 31 days late, and with its allocation, $300 that's 10 days late.
const five_payments = """
  {ledger_heading}
  2026-01-05,,Ash,North,invoice,H1,100.00,2026-02-04,
  2026-01-05,,Ash,North,invoice,H2,100.00,2026-02-04,
  2026-01-05,,Ash,North,invoice,H3,100.00,2026-01-05,
  2026-01-05,,Ash,North,invoice,H4,100.00,2026-01-05,
  2026-02-04,,Ash,North,payment,H1,100.00,,
  2026-02-04,,Ash,North,payment,H2,100.00,,
  2026-02-04,,Ash,North,payment,H3,100.00,,
  2026-02-04,,Ash,North,payment,H4,100.00,,
  2026-04-01,,Ash,North,invoice,A1,100.00,2026-05-01,
  2026-04-21,,Ash,North,invoice,A2,300.00,2026-05-22,
  2026-06-01,,Ash,North,payment,A1,400.00,,
  2026-11-15,,Ash,North,invoice,A6,8000.00,2026-12-15,
  """

test "one payment that covers five invoices leaves its customer too new to rank" {
  set_time_limit(120s)
  tab = open_with(one_payment)
  expect shown_list(tab) == "" and shown_too_new(tab) == ["Ash"]
  choose(tab, "Ash")
  expect tab.has_text(css(".verdict"), "Too new to rank")
  expect tab.count(css("#account circle:not(.open)")) == 5
}

test "it's one among their other payments in the median" {
  set_time_limit(120s)
  tab = open_with(one_payment, rows: [usually_on_time("Ash")])
  expect shown_list(tab) == "Ash, +76 days, $8,000.00"
  expect tab.texts(css(".call .usual")) == ["North · usually on time"]
}

test "a payment is as late as the average of its cents that have gone to invoices" {
  set_time_limit(120s)
  (row, usual, slip) = each(("2026-06-03,,Ash,North,allocation,A2,300.00,,", 15, 61), ("", 30, 53))
  tab = open_with(five_payments, rows: [row])
  expect tab.texts(css(".call .usual")) == ["North · usually {usual} days late"]
  expect shown_list(tab) == "Ash, +{slip} days, $8,000.00"
}

// $100 of it is 10 days late and $200 is 16 days early, so the five are -20, -20, -8, 0 and 0.
test "a payment in advance that's split is rounded down, toward early" {
  tab = open_with(ledger_heading, rows: [
    "2026-01-05,,Ash,North,invoice,H1,100.00,2026-02-04,",
    "2026-01-05,,Ash,North,invoice,H2,100.00,2026-02-04,",
    "2026-01-05,,Ash,North,invoice,H3,100.00,2026-02-24,",
    "2026-01-05,,Ash,North,invoice,H4,100.00,2026-02-24,",
    "2026-02-04,,Ash,North,payment,H1,100.00,,",
    "2026-02-04,,Ash,North,payment,H2,100.00,,",
    "2026-02-04,,Ash,North,payment,H3,100.00,,",
    "2026-02-04,,Ash,North,payment,H4,100.00,,",
    "2026-04-01,,Ash,North,invoice,A1,100.00,2026-05-01,",
    "2026-05-11,,Ash,North,payment,A2,300.00,,",
    "2026-05-12,,Ash,North,allocation,A1,100.00,,",
    "2026-05-13,,Ash,North,invoice,A2,200.00,2026-05-27,",
    "2026-11-15,,Ash,North,invoice,A6,8000.00,2026-12-15,",
  ])
  expect tab.texts(css(".call .usual")) == ["North · usually 8 days early"]
  expect shown_list(tab) == "Ash, +84 days, $8,000.00"
}
