import icons { Icon }
import widgets/dialog
import ../desk { days_kept_current }
import ../rules/habit { least_payments, recent_days }
import ../rules/outcome { least_old_debt, least_slip }
import ../rules/promises { days_of_grace }
import ./words { money }

pub view HelpButton() {
  var is_open = false

  <button class="ghost" on.click={@is_open = true}><Icon name={icons.info}/>"How it works"</button>
  if @is_open {
    <dialog.Dialog aria-label="How the figures are worked out" on.close={@is_open = false}>
      <h2 tabindex="-1" autofocus>"How the figures are worked out"</h2>
      <Explanation/>
      <button class="primary" on.click={@is_open = false}>"Close"</button>
    </dialog.Dialog>
  }
}

view Explanation() {
  <dl>
    <dt>"The date"</dt>
    <dd>
      "You see only what had been recorded by the end of the chosen day. A payment that was made on "
      "Friday and booked on Monday is missing all weekend, just as it was then. A typed date "
      "that's outside the ledger goes to the nearer end on Enter, and is dropped if you leave the "
      "field. An incomplete or impossible one is always dropped."
    </dd>
    <dt>"Usual delay"</dt>
    <dd>
      "The median lateness of a customer's payments before the last {recent_days} days. "
      "It takes {least_payments} of them. A payment counts once, however many invoices it goes to, "
      "and not while it's all unapplied. It's as late as the average dollar of it that has gone to "
      "an invoice, rounded down to whole days."
    </dd>
    <dt>"Slip"</dt>
    <dd>
      "How many days past that the average dollar has run, over what they paid in the last "
      "{recent_days} days and what they'd usually have paid by now. At {least_slip} days, they're "
      "on the call list if there's anything to chase."
    </dd>
    <dt>"To chase"</dt>
    <dd>
      "What's overdue and undisputed, less their unapplied credits and any waiting promise's unpaid part."
    </dd>
    <dt>"Old debt"</dt>
    <dd>
      "The part of what's to chase that's over 90 days overdue. Unapplied credits and a waiting "
      "promise come off that part first. At {money(least_old_debt)}, it lists someone whose slip is "
      "too small for a call, or who's too new to rank. If only a promise or a “Call again” date keeps "
      "them off the list, they're on hold."
    </dd>
    <dt>"Old debts on the list"</dt>
    <dd>
      "They come after broken promises and before the ranking by slip, with the larger old debt "
      "first. Someone whose slip is small only because of disputes stays in that ranking, at its "
      "foot, since their own dispute never moves them up."
    </dd>
    <dt>"Disputes"</dt>
    <dd>
      "Disputed money stays in its band, but its slip is zero. A resolution ends as much of a "
      "dispute as its amount, or all of it if it has none. The clock for that money starts no "
      "earlier than that day."
    </dd>
    <dt>"Calls"</dt>
    <dd>
      "Choose a customer, and log a call in their panel. It's recorded today, and can be removed "
      "today. If they'd be listed, they're on hold until their latest “Call again” date. No call "
      "changes a balance, a chart or a slip."
    </dd>
    <dt>"Promises"</dt>
    <dd>
      "A payment counts toward its customer's latest promise on the day that it was recorded, "
      "whatever invoice it names. Credit notes and allocations don't count. Paid in full, a promise "
      "is Kept, or Kept late if that took a payment dated after “Pay by”. Until then it's Waiting, "
      "through {days_of_grace} days after that date, and then Broken. A new promise makes a waiting one "
      "Replaced."
    </dd>
    <dt>"Promises on the list"</dt>
    <dd>
      "A waiting promise's unpaid part isn't chased, and they're on hold if that leaves nothing. "
      "If their latest promise breaks and there's anything to chase, they come first, whatever "
      "their slip. Among those, the larger amount goes first. A call on or after the day that it "
      "broke only puts them on hold, and they're back from their latest “Call again” date."
    </dd>
    <dt>"Keeping calls"</dt>
    <dd>
      "Calls on your own ledgers stay in this browser from file to file, by the customer's name. "
      "An invented ledger's go when it does. Save calls writes those up to the chosen date, and "
      "Open calls adds any from a file that aren't already there."
    </dd>
    <dt>"Your own ledger"</dt>
    <dd>
      "Save CSV shows the columns that Open CSV reads. Your file never leaves this browser. It opens "
      "on today if its last entry is 1 to {days_kept_current} days old, and otherwise at that entry. "
      "In a ledger or a file of calls, a row of bare commas is skipped, and a refusal gives the line "
      "in the file, counting the headings."
    </dd>
  </dl>
}
