import icons { Icon }
import time { Date }
import ../call_log
import ../desk
import ../rules/call_list { CallList, listed_a_week_before }
import ../rules/call_list_file
import ../rules/outcome { Listing, Section, least_slip }
import ../scope
import ./call_files { CallFileButtons }
import ./habit_chart { HabitChart }
import ./saving { save_csv }
import ./scroller { Scroller }
import ./words { days, hold_reason, lateness, money, percent }

live all_regions = CallList(desk.known.accounts, call_log.diary)
live listed = @all_regions.listed.filter(it => scope.includes_region(it.region))
live held = @all_regions.held.filter(it => scope.includes_region(it.region))
live too_new = @all_regions.too_new.filter(it => scope.includes_region(it.region))
live listed_last_week = listed_a_week_before(desk.known)

// The bars share one scale, so that they can be compared.
live longest = @listed.map(row => max(row.habit?.usual else 0, 0) + row.slip()).max() else 0

pub view CallPanel() {
  <section class="card panel calls">
    <header>
      <hgroup>
        <h2>
          "Call this week" if scope.region is some(name) { " in {name}" }
        </h2>
        <p>{caption(has_section(:top), has_section(:ahead_of_ranking))}</p>
      </hgroup>
      <button
        class="ghost icon"
        aria-label="Save the call list"
        data-tip="Save the call list"
        disabled={@listed.is_empty()}
        on.click={save()}
      >
        <Icon name={icons.download}/>
      </button>
    </header>
    if @listed.is_empty() and @held.is_empty() {
      <p class="empty">"Nobody with money to chase has slipped by {days(least_slip)} or more."</p>
    } else {
      <Scroller key={(desk.ledgers_opened, scope.region)}>
        if @listed.is_empty() {
          <p class="empty">"There's nobody to call, apart from those on hold."</p>
        } else {
          <ol>
            for at, row in @listed { <CallRow row={row} rank={at + 1}/> }
          </ol>
        }
        if not @held.is_empty() { <Holds/> }
      </Scroller>
    }
    <Footnotes/>
  </section>
}

fn has_section(section: Section) -> Bool { @listed.any(it => it.section == section) }

table caption(has_broken_promises: Bool, has_old_debts: Bool) -> Str {
  true  | true  => "Broken promises, old debts, then by slip."
  true  | false => "Broken promises, then by slip from usual delay."
  false | true  => "Old debts, then by slip from usual delay."
  false | false => "Ranked by slip from their own usual delay."
}

view CallRow(row: Listing, rank: Int) {
  <li>
    <button
      class="plain choice call"
      aria-pressed={scope.customer == row.customer}
      on.click={scope.toggle_customer(row.customer)}
    >
      <span class="rank">"{rank}"</span>
      <span class="who">
        <strong>{row.customer}</strong>
        match row.reason {
          :broken_promise => <span class="badge danger">"Broken promise"</span>
          :old_debt => <span class="badge primary">"Old debt"</span>
          :slip => if not @listed_last_week.has(row.customer) {
            <span class="badge warning">"New this week"</span>
          }
        }
      </span>
      <span class="slip">
        if row.habit is some(habit) { "+{days(habit.slip)}" }
      </span>
      <small class="usual">
        "{row.region} · "
        if row.habit is some(habit) { "usually {lateness(habit.usual)}" } else { "too new to rank" }
      </small>
      <small class="chase">"{money(row.to_chase)} to chase"</small>
      <span class="delay" aria-hidden="true">
        <span style.width="{percent(max(row.habit?.usual else 0, 0), @longest)}%"></span>
        <span style.width="{percent(row.slip(), @longest)}%"></span>
      </span>
    </button>
    if scope.chosen_account is some(own) and own.customer == row.customer {
      <div class="evidence">
        <small class="muted">"Days late, by due date"</small>
        <HabitChart own={own} day={desk.day} height={96}/>
        <button class="small" on.click={go_to_account()}>
          "See their invoices"<Icon name={icons.arrow_down}/>
        </button>
      </div>
    }
  </li>
}

view Footnotes() {
  <footer>
    <p>
      if not @listed.is_empty() {
        <strong>
          "{@listed.size.with_noun("call", "calls")} for {money(@listed.sum(row => row.to_chase))}."
        </strong>
      }
      if not @held.is_empty() {
        " "<button class="link" on.click={go_to_holds()}>"{@held.size} on hold"</button>"."
      }
      " Disputed money never counts."
    </p>
    if not @too_new.is_empty() {
      <p class="unranked">
        "Overdue, but too new to rank:"
        for it in @too_new {
          <button class="link" on.click={scope.toggle_customer(it.customer)}>{it.customer}</button>
        }
      </p>
    }
    <CallFileButtons/>
  </footer>
}

view Holds() {
  <div class="holds" id="holds" tabindex="-1">
    <h3>"On hold"</h3>
    <ul>
      for hold in @held {
        <li>
          <button class="link" on.click={scope.toggle_customer(hold.customer)}>
            {hold.customer}
          </button>
          " {hold_reason(hold)}"
        </li>
      }
    </ul>
  </div>
}

fn go_to_account() {
  Window.focus("account")
  Window.scroll_to("account")
}

fn go_to_holds() {
  Window.focus("holds")
  Window.scroll_into_view("holds")
}

fn save() {
  save_csv("calls-{Date.from_day_number(desk.day)}.csv", call_list_file.write(@listed))
}
