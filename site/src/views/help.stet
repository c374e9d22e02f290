import icons { Icon }
import widgets/dialog
import ../rules/calls { least_slip }
import ../rules/habit { least_payments, recent_days }

pub view HelpButton() {
  var is_open = false

  <button class="ghost" on.click={@is_open = true}><Icon name={icons.info}/>"How it works"</button>
  if @is_open {
    <dialog.Dialog aria-label="How the figures are worked out" on.close={@is_open = false}>
      <h2 tabindex="-1" autofocus>"How the figures are worked out"</h2>
      <Explanation/>
      <button class="primary" on.click={@is_open = false}>"Close"</button>
    </dialog.Dialog>
  }
}

view Explanation() {
  <dl>
    <dt>"The date"</dt>
    <dd>
      "You see only what had been recorded by the end of the chosen day. A payment that was made on "
      "Friday and booked on Monday is missing all weekend, just as it was then."
    </dd>
    <dt>"Usual delay"</dt>
    <dd>
      "The median lateness of a customer's payments before the last {recent_days} days. "
      "It takes {least_payments} of them."
    </dd>
    <dt>"Slip"</dt>
    <dd>
      "How many days past that the average dollar has run, over what they paid in the last "
      "{recent_days} days and what they'd usually have paid by now. At {least_slip} days, they're "
      "on the call list if there's anything to chase."
    </dd>
    <dt>"To chase"</dt>
    <dd>"What's overdue and undisputed, less their unapplied credits."</dd>
    <dt>"Disputes"</dt>
    <dd>
      "Disputed money stays in its band, but its slip is zero. A resolution ends as much of a "
      "dispute as its amount, or all of it if it has none. The clock for that money starts no "
      "earlier than that day."
    </dd>
    <dt>"Your own ledger"</dt>
    <dd>"Save CSV shows the columns that Open CSV reads. Your file never leaves this browser."</dd>
  </dl>
}
