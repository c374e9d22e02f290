import widgets/tabs
import ../call_log
import ../desk
import ../rules/account { Account }
import ../rules/habit { habit_of, least_payments, recent_days }
import ../rules/outcome { Listing, least_slip, old_debt, outcome_for, to_chase }
import ../scope
import ./account_tables { Entries, OpenInvoices }
import ./call_form { LogCallButton }
import ./call_history { CallHistory }
import ./habit_chart { HabitChart }
import ./storage_warning { NotKept }
import ./words { date, days, hold_reason, lateness, money }

table Sheet | label: Str {
  invoices  | "Open invoices"
  entries   | "All entries"
}

pub view AccountPanel(name: Str) {
  var sheet = Sheet.invoices

  <section class="card panel" id="account" tabindex="-1">
    <header>
      <hgroup>
        <h2>{name}</h2>
        <p class="verdict">
          if scope.chosen_account is some(own) {
            {verdict(own)}<OldDebt own={own}/>
          } else {
            "They weren't on the books yet on {date(desk.day)}."
          }
        </p>
      </hgroup>
      <LogCallButton name={name}/>
    </header>
    <NotKept/>
    if scope.chosen_account is some(own) {
      <div class="halves">
        <div>
          <h3>"Days late, by due date"</h3>
          <HabitChart own={own} day={desk.day} height={270}/>
        </div>
        <div>
          <tabs.Tabs
            id="sheets"
            aria-label="Account"
            items={Sheet.all}
            selected={@sheet}
            on.select={@sheet = value}
          >
            view label(tab) { {tab.label} }
          </tabs.Tabs>
          <tabs.Panel id="sheets">
            match @sheet {
              :invoices => <OpenInvoices own={own}/>
              :entries => <Entries own={own}/>
            }
          </tabs.Panel>
        </div>
      </div>
      <CallHistory key={name} name={name}/>
    }
  </section>
}

view OldDebt(own: Account) {
  live cents = old_debt(own, desk.day, call_log.diary.follow_up(own.customer).promised)

  if @cents > 0 {
    " They have "<strong>"{money(@cents)} of old debt"</strong>", over 90 days overdue."
  }
}

// Says why the customer is on the call list, or why not.
fn verdict(own: Account) -> Text {
  advice = advice_for(own)
  found = habit_of(own, desk.day) else {
    too_new = "Too new to rank: that takes {least_payments} payments from before the last {recent_days} days."
    return if advice is some(words) { "{too_new} {words}" } else { too_new }
  }

  no_call = if to_chase(own, desk.day) == 0 {
    "No call: nothing is overdue once disputes and unapplied credits are set aside."
  } else {
    "No call: that's under {days(least_slip)}."
  }

  slipped = if found.slip == 0 { "hasn't slipped" } else { "has slipped by {days(found.slip)}" }
  "Usually pays {lateness(found.usual)}, and {slipped}. {advice else no_call}"
}

// It's none for a customer who's neither listed nor on hold.
fn advice_for(own: Account) -> Text? {
  follow_up = call_log.diary.follow_up(own.customer)
  match outcome_for(own, desk.day, follow_up) {
    :listed(listing) => call_about(listing, follow_up.promised)
    :held(hold) => "On hold {hold_reason(hold)}."
    :too_new(_) | :no_call => none
  }
}

fn call_about(listing: Listing, promised: Int) -> Text {
  about = money(listing.to_chase)
  if listing.reason is :broken_promise { return "Broken promise: call about {about}." }
  if promised == 0 { return "Call about {about}." }
  "Call about {about}, which leaves out {money(promised)} that's promised."
}
