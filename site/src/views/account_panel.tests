import test_tabs { css }
import ../testing/small_ledger { open_small }
import ../testing/steps { go_to }

with test_tabs

test "the account says why its customer is on the call list, or why not" {
  set_time_limit(120s)
  (day, words) = each(
    ("2027-03-01", "Usually pays on time, and has slipped by 15 days. Call about $6,000.00."),
    ("2027-02-13", "has slipped by 3 days. No call: that's under 7 days."),
    ("2027-02-01", "hasn't slipped. No call: nothing is overdue once disputes"),
    ("2026-11-01", "Too new to rank"),
  )
  tab = open_small()
  tab.click(css(".call strong", text: "Cedar"))
  go_to(tab, day)
  expect tab.has_text(css(".verdict"), words)
}

test "a customer can be followed back to before their first invoice" {
  tab = open_small()
  tab.click(css(".unranked button"))
  go_to(tab, "2027-01-01")
  expect tab.is_visible("They weren't on the books yet on Jan 1, 2027.")
}
