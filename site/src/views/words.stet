// How amounts, dates and reasons are written.
import locale
import messages { DateStyle }
import time { Date }
import ../rules/ledger { Day }
import ../rules/outcome { Hold, Promised }

pub fn money(cents: Int) -> Text { locale.money_minor(cents, "USD") }

pub fn money_or_dash(cents: Int) -> Text {
  if cents == 0 { "–" } else { money(cents) }
}

pub fn date(day: Day, style: DateStyle = :medium) -> Text {
  locale.date(Date.from_day_number(day), style)
}

// What `part` is of `whole`, from 0 to 100.
pub fn percent(part: Int, whole: Int) -> F64 {
  if whole == 0 { 0.0 } else { F64(part) * 100.0 / F64(whole) }
}

// An amount to about three figures, for where a chart has no room for the cents.
pub fn rough_money(cents: Int) -> Text {
  dollars = F64(cents.abs()) / 100.0
  figure = if dollars < 999.5 {
    dollars.to_fixed(0)
  } else if dollars < 99_950.0 {
    "{(dollars / 1e3).to_fixed(1)}k"
  } else if dollars < 999_500.0 {
    "{(dollars / 1e3).to_fixed(0)}k"
  } else {
    "{(dollars / 1e6).to_fixed(2)}M"
  }

  if cents < 0 { "-${figure}" } else { "${figure}" }
}

expect [999_49, 999_50, 99_950_00, -123_456_78, 999_500_00].map(rough_money)
  == ["$999", "$1.0k", "$100k", "-$123k", "$1.00M"]

pub fn days(count: Int) -> Text { count.with_noun("day", "days") }

pub fn lateness(days_late: Int) -> Text {
  if days_late == 0 { return "on time" }
  if days_late < 0 { "{days(-days_late)} early" } else { "{days(days_late)} late" }
}

expect [-1, 0, 2].map(lateness) == ["1 day early", "on time", "2 days late"]

// It's worded to follow “On hold”.
pub fn hold_reason(hold: Hold) -> Text {
  reasons = [hold.until.map(day => "until {date(day)}"), hold.promised.map(while_promised)]
  reasons.filter_map(it => it).join(", and ")
}

fn while_promised(promised: Promised) -> Text {
  match promised {
    :all_overdue => "while all that's overdue is promised"
    :old_debt(0) => "while their old debt is promised"
    :old_debt(left) => "while all but {money(left)} of their old debt is promised"
  }
}
