// Rows of bare commas, and the lines that refusals give.
import test_tabs { css, open_tab }
import ./testing/ledgers { old_debt_ledger }
import ./testing/steps { choose_file, open_calls, open_in }

with test_tabs

fn with_a_blank_fourth_line() -> Text {
  lines = old_debt_ledger.lines()
  "{lines[..3].join("\n")}\n,,,,,,,,\n{lines[3..].join("\n")}"
}

test "a ledger's refusal gives the row's line, whatever is wrong with it" {
  set_time_limit(120s)
  text = with_a_blank_fourth_line()
  (changed, words) = each(
    (text.replace("C1,700.00", "C1,-5"), "line 19 needs an amount above zero."),
    (text.replace("2026-10-02", "10/2/2026"), "such as 2026-01-02, on line 19."),
    (
      "{text}\n2027-01-02,,ASH,North,invoice,A3,1.00,2027-02-01,",
      `line 20 has the customer "ASH", which line 2 writes as "Ash".`,
    ),
  )
  tab = open_tab("/")
  choose_file(tab, "ledger.csv", changed.bytes)
  expect tab.has_text(css(".toast"), words)
}

test "a row of bare commas is skipped in a ledger, and in a file of calls" {
  set_time_limit(120s)
  tab = open_tab("/")
  open_in(tab, with_a_blank_fourth_line())
  expect tab.texts(css(".source")) == ["ledger.csv · 17 entries so far"]
  open_calls(tab, [
    ",,,,,",
    "2027-02-02,Ash,2027-02-09,5000.00,2027-02-15,",
    "2027-02-22,Ash,2027-02-24,,,No answer",
    ",,,,,",
  ])
  expect tab.is_visible("Added 2 calls.")
}
