// Who is on hold after a call, and until when.
import test_tabs { css }
import ../testing/ledgers { slipping_ledger }
import ../testing/shown { shown_holds, shown_list, shown_sum, shown_too_new }
import ../testing/small_ledger { open_small }
import ../testing/steps { choose, go_to, log_call, open_with }

with test_tabs

test "a customer who has been called is on hold, until the call is removed" {
  set_time_limit(120s)
  tab = open_with(slipping_ledger)
  both = "Ash, +90 days, $10,000.00, Birch, +59 days, $4,000.00"
  expect shown_list(tab) == both and shown_too_new(tab) == ["Cedar"]
  go_to(tab, "2027-02-10")
  choose(tab, "Ash")
  log_call(tab, "Left a message")
  expect shown_list(tab) == "Birch, +59 days, $4,000.00"
  expect tab.is_visible("1 call for $4,000.00.") and shown_holds(tab) == ["Ash until Mar 8, 2027"]
  expect tab.has_text(css(".verdict"), "has slipped by 90 days. On hold until Mar 8, 2027.")
  tab.click("Show all")
  expect shown_sum(tab).ends_with(" $14,700.00")

  go_to(tab, "2027-02-28")
  expect shown_list(tab).starts_with("Ash, +89 days") and shown_holds(tab).is_empty()
  go_to(tab, "2027-03-01")
  tab.click(css(".holds button"))
  tab.click("Remove")
  expect shown_list(tab) == both and shown_holds(tab).is_empty()
}

test "those on hold are named for the chosen region, even if that leaves nobody to call" {
  set_time_limit(120s)
  tab = open_small()
  choose(tab, "Ash")
  log_call(tab, "", amount: "2999.75", by: "2027-03-03")
  choose(tab, "Damson")
  log_call(tab, "")
  ash = "Ash until Mar 8, 2027, and while all that's overdue is promised"
  expect shown_holds(tab) == [ash, "Damson until Mar 8, 2027"]
  expect tab.count(css(".unranked")) == 0
  tab.click(css(".regions .name", text: "North"))
  expect shown_holds(tab) == [ash] and tab.is_disabled("Save the call list")
  expect tab.is_visible("There's nobody to call, apart from those on hold.")
}
