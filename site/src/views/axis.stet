// The marks along a chart's time axis.
import locale
import time { Date }
import ../rules/ledger { Day }

// Returns the months that begin in this range, thinned out evenly to about `most` of them.
pub fn month_starts(first: Day, last: Day, most: Int) -> List<Date> {
  start = Date.from_day_number(first).with_day(1)
  count = start.months_until(Date.from_day_number(last))
  step =
    [1, 3, 6].first_where(months => count <= months * most) else (count.ceil_div(12 * most) * 12)
  months = List.filled_by(count + 1, at => start.plus_months(at) else panic("it's before `last`"))
  months.filter(it => it.day_number() >= first and (Int(it.year) * 12 + it.month - 1) % step == 0)
}

pub fn month_label(month: Date) -> Text {
  if month.month == 1 { "{month.year}" } else { locale.date(month, :short_month) }
}

expect month_starts(1, 59, 20).map(month => "{month}") == ["1970-02-01", "1970-03-01"]
expect month_starts(0, 400, 5).map(month => month.month) == [1, 4, 7, 10, 1]
expect month_starts(0, 73_000, 20).size == 20
