import icons { Icon }
import ../desk
import ../rules/bands { Band }
import ../rules/history { Snapshot, history_of }
import ../rules/ledger { Day }
import ../scope
import ./axis { month_label, month_starts }
import ./date_field { DateField }
import ./words { date, percent, rough_money }

const most_snapshots = 80

live span = max(desk.last_day - desk.first_day, 1)

// How far along the timeline a day is, in percent.
fn position(day: Day) -> F64 { percent(day - desk.first_day, @span) }

pub view Timeline() {
  <section class="card panel timeline" aria-label="Timeline">
    <DateControls/>
    <div class="track">
      <Balances/>
      <Months/>
      if desk.day == desk.last_day {
        <span class="hint">"Drag the handle to go back in time"</span>
      }
      <div class="future" style.left="{position(desk.day)}%">
        if position(desk.day) < 60.0 { <span>"Not recorded yet"</span> }
      </div>
      // The browser's slider is see-through, and lies over the handle that's drawn for it.
      <input
        type="range"
        aria-label="Date handle"
        aria-valuetext={date(desk.day, :long)}
        min={desk.first_day}
        max={desk.last_day}
        value={desk.day}
        on.pointerdown={desk.go_to(desk.day)}
        on.input={desk.go_to(value)}
      />
      <div class="handle" style.left="{position(desk.day)}%">
        <span><Icon name={icons.chevrons_left_right}/></span>
      </div>
    </div>
  </section>
}

view DateControls() {
  <div class="controls">
    <hgroup>
      <p>"The books as they stood on"</p>
      <h2>"{date(desk.day, :short_weekday)}, {date(desk.day)}"</h2>
    </hgroup>
    <div class="row">
      <button
        class="primary icon"
        aria-label={if desk.is_playing { "Pause" } else { "Play" }}
        on.click={desk.play_or_pause()}
      >
        if desk.is_playing { <Icon name={icons.pause}/> } else { <Icon name={icons.play}/> }
      </button>
      <button
        class="icon"
        aria-label="A week earlier"
        data-tip="A week earlier"
        disabled={desk.day == desk.first_day}
        on.click={desk.go_to(desk.day - 7)}
      >
        <Icon name={icons.chevron_left}/>
      </button>
      <DateField/>
      <button
        class="icon"
        aria-label="A week later"
        data-tip="A week later"
        disabled={desk.day == desk.last_day}
        on.click={desk.go_to(desk.day + 7)}
      >
        <Icon name={icons.chevron_right}/>
      </button>
    </div>
  </div>
}

// The scale comes from the past alone, so that not even that hints at what comes later. The
// step doesn't go by `span` either, since an entry from after today would stretch it.
view Balances() {
  live step = max(max(desk.day, desk.today) - desk.first_day, 1).ceil_div(most_snapshots)
  live past = history_of(scope.invoices, desk.first_day, desk.day, @step)
  live peak = @past.peak.from_band(:current)

  <svg viewBox="0 0 100 100" preserveAspectRatio="none" role="img" aria-label="The bands over time">
    for band in Band.all {
      <polygon class="band-{band.name}" points={outline(@past.snapshots, band, @peak)}/>
    }
  </svg>
  <span class="peak">"Peak {rough_money(@peak)}"</span>
}

fn outline(past: [Snapshot], band: Band, peak: Int) -> Text {
  corners = past.map(snapshot => {
    y = 100.0 - percent(snapshot.from_band(band), peak)
    "{position(snapshot.day).to_fixed(2)},{y.to_fixed(1)}"
  })

  "0,100 {corners.join(" ")} {position(desk.day).to_fixed(2)},100"
}

view Months() {
  for month in month_starts(desk.first_day, desk.last_day, 20) key month.day_number() {
    day = month.day_number()
    <span class="month" class.minor={month.month % 3 != 1} style.left="{position(day)}%">
      {month_label(month)}
    </span>
  }
}
