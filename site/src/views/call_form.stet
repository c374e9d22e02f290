import icons { Icon }
import time { Date }
import widgets/dialog
import ../call_log
import ../desk
import ../rules/logged_call {
  Mistake, checked_call, most_days_ahead, read_amount, usual_days_to_next_call,
}
import ./words { date }

pub view LogCallButton(name: Str) {
  var is_open = false

  fn open() {
    desk.check_the_date()
    @is_open = true
  }

  <button id="log-call" class="primary" on.click={open()}>
    <Icon name={icons.phone}/>"Log a call"
  </button>
  if @is_open {
    <dialog.Dialog aria-label="Call to {name}" on.close={@is_open = false}>
      <CallForm name={name} on.close={@is_open = false}/>
    </dialog.Dialog>
  }
}

table field_for(mistake: Mistake) -> Literal {
  :again                                   => "call-again"
  :lone_date or :unclear_amount or :amount => "call-amount"
  :lone_amount or :by                      => "call-by"
}

view CallForm(name: Str, on.close) {
  var note = ""
  var again: Date? = Date.from_day_number(desk.today + usual_days_to_next_call)
  var amount = ""
  var pay_by: Date? = none
  var mistake: Mistake? = none
  live wrong_field = @mistake.map(field_for)

  fn log() {
    desk.check_the_date()
    (again_day, by_day) = (@again?.day_number(), @pay_by?.day_number())
    call = checked_call(desk.today, name, again_day, read_amount(@amount), by_day, @note) catch it {
      @mistake = it
      return Window.focus(field_for(it))
    }

    call_log.add([call])
    desk.go_to(desk.today)
    on.close()
  }

  <form on.submit={log()}>
    <hgroup>
      <h2>"Call to {name}"</h2>
      <p>"It's recorded today, {date(desk.today)}."</p>
    </hgroup>
    <label>"Note" <textarea autofocus value={edit @note}></textarea></label>
    <label>
      "Call again"
      <input
        id="call-again"
        type="date"
        aria-invalid={@wrong_field == "call-again"}
        value={edit @again}
      />
    </label>
    <fieldset>
      <legend>"If they promised to pay"</legend>
      <label>
        "Promised amount"
        <input
          id="call-amount"
          inputmode="decimal"
          autocomplete="off"
          aria-invalid={@wrong_field == "call-amount"}
          value={edit @amount}
        />
      </label>
      <label>
        "Pay by"
        <input
          id="call-by"
          type="date"
          aria-invalid={@wrong_field == "call-by"}
          value={edit @pay_by}
        />
      </label>
    </fieldset>
    <p class="muted">"The dates can be as late as {date(desk.today + most_days_ahead)}."</p>
    if @mistake is some(it) {
      <p class="alert danger" role="alert">"It wasn't logged: {it.reason}."</p>
    }
    <footer>
      <button type="button" on.click={on.close()}>"Cancel"</button>
      <button class="primary">"Log the call"</button>
    </footer>
  </form>
}
