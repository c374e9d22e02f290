import test_tabs { css, open_tab }

with test_tabs

test "the explanation opens and closes" {
  tab = open_tab("/")
  tab.click("How it works")
  expect tab.has_text(css("dialog"), "before the last 60 days")
  expect tab.has_text(css("dialog"), "A payment counts once, however many invoices it goes to")
  expect tab.has_text(css("dialog"), "through 3 days after that date, and then Broken")
  expect tab.has_text(css("dialog"), "come off that part first. At $100.00, it lists someone")
  expect tab.has_text(css("dialog"), "the day that it broke only puts them on hold")
  tab.press("escape")
  expect tab.count(css("dialog")) == 0
}
