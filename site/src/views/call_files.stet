import icons { Icon }
import time { Date }
import uploads
import widgets/toasts
import ../call_log
import ../desk
import ../rules/logged_call { LoggedCall }
import ../rules/logged_calls_file
import ./opening { refuse, text_of }
import ./saving { save_csv }

pub view CallFileButtons() {
  <div class="row">
    <uploads.FileButton
      class="ghost small"
      accept=".csv,text/csv"
      multiple={false}
      data-tip="Adds the calls in a file that Save calls wrote"
      on.files={for file in value { open_file(file) }}
    >
      <Icon name={icons.folder_open}/>"Open calls"
    </uploads.FileButton>
    <button
      class="ghost small"
      data-tip="Every call logged up to the chosen date"
      on.click={save()}
    >
      <Icon name={icons.download}/>"Save calls"
    </button>
  </div>
}

fn save() {
  text = logged_calls_file.write(call_log.diary.calls.map(it => it.call))
  save_csv("logged-calls-{Date.from_day_number(desk.day)}.csv", text)
}

action open_file(file: File) {
  queue if running

  calls = await calls_in(file) catch problem { return refuse(file, problem) }
  added = call_log.add_missing(calls)
  skipped = if added < calls.size { ", and skipped {calls.size - added} already there" } else { "" }
  lasting = if call_log.is_real {
    ""
  } else {
    " This ledger is invented, so its calls aren't kept."
  }

  toasts.show("Added {added.with_noun("call", "calls")}{skipped}.{lasting}")
}

fn calls_in(file: File) -> List<LoggedCall> {
  text = await text_of(file)

  // Until the kept calls have been read, there's no telling which are already there.
  while call_log.is_loading { await sleep(50ms) }
  desk.check_the_date()
  logged_calls_file.read(text, desk.today)
}
