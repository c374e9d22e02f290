// The field passes through other dates as one is typed. The books follow it while its date is
// inside the ledger, and go back as soon as it isn't. So leaving the field never has to move them,
// which would happen in the middle of a click.
import time { Date }
import ../desk
import ../rules/ledger { Day }

// A date that's being entered. `fallback` is the day that the books go back to if it's no good.
type Draft { text: Text, fallback: Day, has_had_a_key: Bool = false }

fn Draft.new(day: Day) -> Draft { Draft { text: "{Date.from_day_number(day)}", fallback: day } }

// A browser leaves the field's text blank unless it's a real date, but allows years after 9999.
fn Draft.day(self) -> Day? {
  if @text.is_empty() { return none }
  Date.parse(@text)?.day_number() else Day.max_value()
}

fn Draft.day_to_show(self, first: Day, last: Day) -> Day {
  if @day() is some(day) and first <= day <= last { day } else { @fallback }
}

// Typing falls back to the day that's showing at its first key. That isn't always the day that the
// draft began on, since another can be picked from the field's calendar with no keys.
fn Draft.note_key(edit self, showing: Day) {
  if not @has_had_a_key { @fallback = showing }
  @has_had_a_key = true
}

pub view DateField() {
  var draft = Draft(desk.day)
  live day_to_show = @draft.day_to_show(desk.first_day, desk.last_day)

  task start_over_if_moved_by_another_control {
    restart on desk.day

    if desk.day != @day_to_show { start_over() }
  }

  fn start_over() { @draft = Draft(desk.day) }

  // `go_to` takes a day that's outside the ledger to the nearer end.
  fn finish() {
    desk.go_to(@draft.day() else @draft.fallback)
    start_over()
  }

  <input
    type="date"
    aria-label="Date"
    value={edit @draft.text}
    on.focus={desk.go_to(desk.day)}
    on.keydown={if event.key == "Enter" { finish() } else { @draft.note_key(desk.day) }}
    on.input={desk.go_to(@day_to_show)}
    on.blur={start_over()}
  />
}
