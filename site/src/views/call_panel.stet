import csv
import icons { Icon }
import time { Date }
import ../call_log
import ../desk
import ../rules/books { rebuild }
import ../rules/calls { Call, call_list, is_named_as_too_new, least_slip, on_hold }
import ../rules/diary { Diary }
import ../rules/ledger { Dollars }
import ../scope
import ./call_files { CallFileButtons }
import ./habit_chart { HabitChart }
import ./saving { save_csv }
import ./scroller { Scroller }
import ./words { days, hold_reason, lateness, money, percent }

live listed =
  call_list(desk.known.accounts, call_log.diary).filter(call => scope.includes_region(call.region))

live held =
  on_hold(desk.known.accounts, call_log.diary).filter(it => scope.includes_region(it.region))

// “New this week” ignores calls, so coming off hold doesn't make anyone new.
live a_week_ago = rebuild(desk.known.entries, desk.day - 7)

live listed_a_week_ago =
  call_list(@a_week_ago.accounts, Diary.blank(@a_week_ago.day)).map(call => call.customer)

// The bars share one scale, so that they can be compared.
live longest = @listed.map(call => max(call.habit?.usual else 0, 0) + call.slip()).max() else 0

pub view CallPanel() {
  <section class="card panel calls">
    <header>
      <hgroup>
        <h2>
          "Call this week" if scope.region is some(name) { " in {name}" }
        </h2>
        <p>
          {caption(@listed.any(it => it.is_broken()), @listed.any(it => it.section is :old_debts))}
        </p>
      </hgroup>
      <button
        class="ghost icon"
        aria-label="Save the call list"
        data-tip="Save the call list"
        disabled={@listed.is_empty()}
        on.click={save()}
      >
        <Icon name={icons.download}/>
      </button>
    </header>
    if @listed.is_empty() and @held.is_empty() {
      <p class="empty">"Nobody with money to chase has slipped by {days(least_slip)} or more."</p>
    } else {
      <Scroller key={(desk.ledgers_opened, scope.region)}>
        if @listed.is_empty() {
          <p class="empty">"There's nobody to call, apart from those on hold."</p>
        } else {
          <ol>
            for at, call in @listed { <CallRow call={call} rank={at + 1}/> }
          </ol>
        }
        if not @held.is_empty() { <Holds/> }
      </Scroller>
    }
    <Footnotes/>
  </section>
}

table caption(has_broken_promises: Bool, has_old_debts: Bool) -> Str {
  true  | true  => "Broken promises, old debts, then by slip."
  true  | false => "Broken promises, then by slip from usual delay."
  false | true  => "Old debts, then by slip from usual delay."
  false | false => "Ranked by slip from their own usual delay."
}

view CallRow(call: Call, rank: Int) {
  <li>
    <button
      class="plain choice call"
      aria-pressed={scope.customer == call.customer}
      on.click={scope.toggle_customer(call.customer)}
    >
      <span class="rank">"{rank}"</span>
      <span class="who">
        <strong>{call.customer}</strong>
        if call.is_broken() {
          <span class="badge danger">"Broken promise"</span>
        } else if call.is_for_old_debt() {
          <span class="badge primary">"Old debt"</span>
        } else if not @listed_a_week_ago.has(call.customer) {
          <span class="badge warning">"New this week"</span>
        }
      </span>
      <span class="slip">
        if call.habit is some(habit) { "+{days(habit.slip)}" }
      </span>
      <small class="usual">
        "{call.region} · "
        if call.habit is some(habit) {
          "usually {lateness(habit.usual)}"
        } else {
          "too new to rank"
        }
      </small>
      <small class="chase">"{money(call.to_chase)} to chase"</small>
      <span class="delay" aria-hidden="true">
        <span style.width="{percent(max(call.habit?.usual else 0, 0), @longest)}%"></span>
        <span style.width="{percent(call.slip(), @longest)}%"></span>
      </span>
    </button>
    if scope.chosen_account is some(own) and own.customer == call.customer {
      <div class="evidence">
        <small class="muted">"Days late, by due date"</small>
        <HabitChart own={own} day={desk.day} height={96}/>
        <button class="small" on.click={go_to_account()}>
          "See their invoices"<Icon name={icons.arrow_down}/>
        </button>
      </div>
    }
  </li>
}

view Footnotes() {
  live unranked = desk.known.accounts
    .filter(it => scope.includes_region(it.region))
    .filter(it => is_named_as_too_new(it, desk.day, call_log.diary.follow_up(it.customer)))
    .map(it => it.customer)

  <footer>
    <p>
      if not @listed.is_empty() {
        <strong>
          "{@listed.size.with_noun("call", "calls")} for {money(@listed.sum(call => call.to_chase))}."
        </strong>
      }
      if not @held.is_empty() {
        " "<button class="link" on.click={go_to_holds()}>"{@held.size} on hold"</button>"."
      }
      " Disputed money never counts."
    </p>
    if not @unranked.is_empty() {
      <p class="unranked">
        "Overdue, but too new to rank:"
        for name in @unranked {
          <button class="link" on.click={scope.toggle_customer(name)}>{name}</button>
        }
      </p>
    }
    <CallFileButtons/>
  </footer>
}

view Holds() {
  <div class="holds" id="holds" tabindex="-1">
    <h3>"On hold"</h3>
    <ul>
      for hold in @held {
        <li>
          <button class="link" on.click={scope.toggle_customer(hold.customer)}>
            {hold.customer}
          </button>
          " {hold_reason(hold)}"
        </li>
      }
    </ul>
  </div>
}

fn go_to_account() {
  Window.focus("account")
  Window.scroll_to("account")
}

fn go_to_holds() {
  Window.focus("holds")
  Window.scroll_into_view("holds")
}

fn save() {
  var sheet = csv.Writer.for_people(',')
  sheet.write_row(["Customer", "Region", "Usual delay in days", "Slip in days", "To chase"])
  for call in @listed {
    (usual, slip) = call.habit.map(it => ("{it.usual}", "{it.slip}")) else ("", "")
    sheet.write_row([call.customer, call.region, usual, slip, "{Dollars.units(call.to_chase)}"])
  }

  save_csv("calls-{Date.from_day_number(desk.day)}.csv", sheet.take_text())
}
