// How amounts and dates are written.
import locale
import messages { DateStyle }
import time { Date }
import ../rules/ledger { Day }

pub fn money(cents: Int) -> Text { locale.money_minor(cents, "USD") }

pub fn date(day: Day, style: DateStyle = :medium) -> Text {
  locale.date(Date.from_day_number(day), style)
}

// What `part` is of `whole`, from 0 to 100.
pub fn percent(part: Int, whole: Int) -> F64 {
  if whole == 0 { 0.0 } else { F64(part) * 100.0 / F64(whole) }
}
