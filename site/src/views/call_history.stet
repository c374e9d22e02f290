import fields
import extra/data_table { actions_column, column }
import ../call_log
import ../desk
import ../rules/ledger { Day }
import ../rules/line_up { line_up }
import ../rules/promises { State, state_of }
import ./words { date, money }

const usual_page_size = 25

data Progress { state: State, paid: Int, amount: Int, by: Day }
data Row { id: Text, recorded: Day, again: Day, note: Text, promise: Progress? }

pub Progress is fields.Fields
pub Row is fields.Fields

// The newest comes first.
fn rows_for(name: Str) -> List<Row> {
  calls = call_log.diary.calls_to(name)

  // The tallies are made from these same calls, one for each that has a promise, in their order.
  promises = line_up(calls, it => it.call.promise is not none, progress_for(name))
  rows = List.filled_by(calls.size, at => {
    call = calls[at].call
    Row {
      id: calls[at].id,
      recorded: call.recorded,
      again: call.again,
      note: call.note,
      promise: promises[at],
    }
  })

  rows.reversed()
}

fn progress_for(name: Str) -> List<Progress> {
  tallies = call_log.diary.tallies_for(name)
  List.filled_by(tallies.size, at => Progress {
    state: state_of(tallies, at, desk.day),
    paid: tallies[at].paid,
    amount: tallies[at].promise.amount,
    by: tallies[at].promise.by,
  })
}

table tone(state: State) -> Literal {
  :waiting   => "primary"
  :kept      => "success"
  :kept_late => "warning"
  :broken    => "danger"
  :replaced  => "muted"
}

pub view CallHistory(name: Str) {
  live columns = [
    column("called", "Called", has_data: false),
    column("note", "Note", sortable: false, cell_class: "wrap"),
    column("progress", "Promise", cell_class: "wrap", has_data: false),
    column("next", "Call again", has_data: false),
    actions_column("Actions", width: 84),
  ]
  live rows = rows_for(name)
  live table = data_table.table(@rows, row => row.id, @columns)

  <div id="call-history" tabindex="-1">
    <h3>"Calls"</h3>
    if @rows.is_empty() {
      <p class="muted">"None had been logged by {date(desk.day)}."</p>
    } else {
      <data_table.Table table={@table} label="Calls" cell={Cell}/>
      if @table.page_count > 1 or @rows.size > usual_page_size {
        <data_table.Footer table={@table}/>
      }
    }
  </div>
}

view Cell(row: Row, field: Text) {
  match field {
    "called" => "{date(row.recorded)}"
    "note" => <span class="note">{row.note}</span>
    "progress" => if row.promise is some(it) {
      <span class="promise">
        <span class="badge {tone(it.state)}">{it.state.label}</span>
        " {money(it.paid)} of {money(it.amount)} paid "
        <small class="muted">"Pay by {date(it.by)}"</small>
      </span>
    } else {
      "–"
    }
    "next" => "{date(row.again)}"
    else => if row.recorded == desk.today {
      <button class="ghost small" on.click={remove(row)}>"Remove"</button>
    }
  }
}

fn remove(row: Row) {
  desk.check_the_date()
  if row.recorded == desk.today { call_log.remove(row.id) }
  Window.focus("call-history")
}
