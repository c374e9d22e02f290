import ./examples { Filler, called, filled, promised }

const today = 20_878  // March 1, 2027
const top = "recorded,customer,again,amount,by,note"

fn refusal_of(text: Str) -> Text {
  _ = read(text, today) catch problem { return problem.reason }
  "It opened."
}

test "a file is read, and written back as it was" {
  lines: List<Str> = [
    top,
    "2027-02-01,Birch,2027-02-08,3000.00,2027-02-15,Spoke to accounts",
    `2027-03-01,Damson,2027-03-02,,,"Said ""soon"", twice"`,
  ]
  calls = read(lines.join(each("\n", "\r\n", "\r")), today)
  expect calls[0].promise == Promise { amount: 3000_00, by: today - 14 }
  expect calls[1]
    == LoggedCall { ..called(today, today + 1, customer: "Damson"), note: `Said "soon", twice` }
  expect write(calls).lines() == lines
  expect read("\u{feff}{write([])}", today).is_empty()
}

test "the columns may be in any order, among others" {
  text = "by,amount,who,note,again,customer,recorded\n,,Jo,,2027-03-02, Ash ,2027-03-01"
  expect read(text, today) == [called(today, today + 1)]
}

test "any name and note come back as they were saved" (text: Text) {
  start = each("", "=", "'", "'=", "-", "007", "\"", "a\n=", "a,@", "a\r")
  words = unicode.trim("{start}{text}")
  call = checked_call(today, if words == "" { "Ash" } else { words }, today + 1, 1, today, words)
  expect read(write([call]), today) == [call]
}

test "a bad row is refused, with the line that it starts on and the reason" {
  (row, reason) = each(
    ("2027-03-02,Ash,2027-03-09,,,", "the call is recorded after today"),
    (",Ash,2027-03-09,,,", "“recorded” is blank"),
    ("1/3/2027,Ash,2027-03-09,,,", "“recorded” has to be a date such as 2027-02-15"),
    ("2027-03-01, ,2027-03-09,,,", "the call has no customer"),
    ("2027-01-01,Ash,2027-03-03,,,", "“Call again” has to be 1 to 60 days after the call"),
    ("2027-03-01,Ash,2027-03-09,5.00,,", "a promised amount needs a “Pay by” date"),
    ("2027-03-01,Ash,2027-03-09,,2027-02-30,", "“by” has to be a date such as 2027-02-15"),
    ("2027-03-01,Ash,2027-03-09,1.005,2027-03-01,", "the amount has to be in dollars and whole"),
    ("2027-03-01,Ash,2027-03-09", "a row has a different number of cells"),
    (`2027-03-01,Ash,2027-03-09,,,"Unclosed`, "a quote"),
  )
  text = "{top}\n2027-03-01,Ash,2027-03-09,,,\"Two\nlines\"\n\n{row}\n"
  expect refusal_of(text.replace("\n", each("\n", "\r\n", "\r"))).starts_with("on line 5, {reason}")
}

test "blank lines and bare commas are skipped wherever they are, and count as lines" (
  fillers: List<Filler>,
) {
  text = "{top}\n{filled(fillers, 6, "2027-03-01,Ash,2027-03-09,,,")}"
  expect read(text, today).size == fillers.count(it => it is :row | :row_of_two_lines)
  expect refusal_of("{text},,,,,Only a note")
    == "on line {text.lines().size + 1}, “recorded” is blank"
}

test "a file without the headings is refused" {
  expect refusal_of("") == "on line 1, there's no “recorded” heading"
  expect refusal_of("recorded,customer,again,amount,by") == "on line 1, there's no “note” heading"
}

test "a call that's already there is skipped, whatever the name's capitals" {
  (one, other) = (called(100, 107), promised(100, 5, 107))
  expect not_yet_in([one], [other, called(100, 107, customer: "ASH")]) == [other]
  expect not_yet_in([one], [LoggedCall { ..one, note: "Again" }, called(100, 108)]).size == 2
  expect not_yet_in([], [one, other, one]) == [one, other, one]
  expect not_yet_in([one, other], [one, other, one]) == [one]
  expect not_yet_in([one, other, one], [one, other, one]).is_empty()
}
