import ../scope
import ./chart_keys { Cursor }
import ./roll_layout { Column, Layout, Ribbon, bar_width, height }
import ./words { date, money, rough_money }

// A click on a lane is a shortcut for the band's tile, which the keyboard can reach.
pub view RollChart(layout: Layout, width: F64) {
  var cursor = Cursor()
  live marks = marks_before(layout, layout.columns.size)

  <svg viewBox="0 0 {width} {height}" role="group" aria-label="How balances rolled">
    <Fades/>
    for lane in layout.lanes {
      <g
        class="lane band-{lane.band.name}"
        class.chosen={scope.band == lane.band}
        role="presentation"
        on.click={scope.toggle_band(lane.band)}
      >
        <rect y={lane.top + 1.0} width={width} height={lane.height - 2.0} rx="6"/>
        <text x="8" y={lane.top + 17.0}>{lane.band.label}</text>
      </g>
    }
    for at, ribbon in layout.ribbons key at {
      <path
        class="ribbon {ribbon.flow.name} band-{ribbon.roll.band.name}"
        d={ribbon.path()}
        role="img"
        aria-label={describe(ribbon)}
        data-tip={describe(ribbon)}
        id="mark-{@cursor.id(at)}"
        tabindex={@cursor.tab_index(at, @marks)}
        on.focus={@cursor.go_to(at)}
        on.keydown={@cursor.follow_key(event, at, @marks)}
      />
    }
    for at, column in layout.columns key at {
      <Bars
        column={column}
        first_mark={marks_before(layout, at)}
        marks={@marks}
        cursor={edit @cursor}
      />
    }
    for at, ribbon in layout.ribbons key at {
      if ribbon.flow == :rolled { <Rate ribbon={ribbon}/> }
    }
  </svg>
}

// The arrow keys go through the ribbons, and then each column's bars.
fn marks_before(layout: Layout, column: Size) -> Size {
  layout.ribbons.size + layout.columns[..column].sum(it => it.bars.size)
}

view Fades() {
  <defs>
    <linearGradient id="fade-out">
      <stop class="cleared" offset="0" stop-opacity="0.7"/>
      <stop class="cleared" offset="1" stop-opacity="0"/>
    </linearGradient>
    <linearGradient id="fade-in">
      <stop class="added" offset="0" stop-opacity="0"/>
      <stop class="added" offset="1" stop-opacity="0.4"/>
    </linearGradient>
  </defs>
}

view Bars(column: Column, first_mark: Size, marks: Size, edit cursor: Cursor) {
  <g class="column">
    <text class="day" x={column.x} y="13">{date(column.day, :month_and_day)}</text>
    for at, bar in column.bars {
      mark = first_mark + at
      tip = "{bar.band.label} on {date(column.day)}: {money(bar.cents)}"
      <rect
        class="bar band-{bar.band.name}"
        x={column.x}
        y={bar.y}
        width={bar_width}
        height={max(bar.height, 1.5)}
        rx="1.5"
        role="button"
        aria-label={tip}
        data-tip={tip}
        id="mark-{@cursor.id(mark)}"
        tabindex={@cursor.tab_index(mark, marks)}
        on.focus={@cursor.go_to(mark)}
        on.keydown={@cursor.follow_key(event, mark, marks)}
        on.keydown.enter={scope.toggle_band(bar.band)}
        on.keydown.space.prevent={scope.toggle_band(bar.band)}
        on.click={scope.toggle_band(bar.band)}
      />
      <text class="amount" x={column.x} y={bar.y - 5.0}>{rough_money(bar.cents)}</text>
    }
  </g>
}

// A chosen band's invoices aren't a fair sample of the other bands, so those get no rates.
view Rate(ribbon: Ribbon) {
  if (scope.band is none or scope.band == ribbon.roll.band) and ribbon.roll.rate() is some(rate) {
    middle = ribbon.middle()
    <g class="rate band-{ribbon.roll.band.name}">
      <rect x={middle.x - 19.0} y={middle.y - 9.0} width="38" height="18" rx="9"/>
      <text x={middle.x} y={middle.y + 4.0}>"{rate}%"</text>
    </g>
  }
}

fn describe(ribbon: Ribbon) -> Text {
  (band, amount) = (ribbon.roll.band.label, money(ribbon.cents))
  match ribbon.flow {
    :cleared => "{band}: {amount} was paid or credited"
    :stayed => "{band}: {amount} stayed"
    :rolled => "{band}: {amount} of {money(ribbon.roll.opening)} rolled on"
    :added => "{band}: {amount} is on new invoices"
  }
}
