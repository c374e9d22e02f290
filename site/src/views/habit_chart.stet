// A dot for each part of a payment that went to an invoice, and for each overdue invoice, by when
// it was due and how late it ran.
import ../rules/account { Account }
import ../rules/debt { Debt }
import ../rules/habit { usual_delay }
import ../rules/ledger { Day }
import ./axis { month_label, month_starts }
import ./chart_keys { Cursor }
import ./words { lateness, money, percent }

data Dot { invoice: Text, due: Day, late: Int, debt: Debt, is_open: Bool }
data Frame { first: Day, last: Day, low: Int, high: Int }

fn Frame.x(self, day: Day) -> F64 { percent(day - @first, @last - @first) }

fn Frame.y(self, late: Int) -> F64 { percent(@high - late, @high - @low) }

fn dots_for(own: Account, day: Day) -> List<Dot> {
  paid = own.payment_parts.map(it => Dot {
    invoice: it.invoice,
    due: it.due,
    late: it.paid_on - it.due,
    debt: it.paid,
    is_open: false,
  })

  overdue = own.invoices.filter(it => it.open.total > 0 and it.due < day)
  paid + overdue.map(it => Dot {
    invoice: it.number,
    due: it.due,
    late: day - it.due,
    debt: it.open,
    is_open: true,
  })
}

fn frame_for(dots: [Dot], day: Day) -> Frame {
  dues = dots.map(dot => dot.due) + [day - 90, day]
  lates = dots.map(dot => dot.late) + [0, 30]
  Frame {
    first: (dues.min() else day) - 5,
    last: (dues.max() else day) + 5,
    low: (lates.min() else 0) - 4,
    high: (lates.max() else 0).ceil_div(30) * 30,
  }
}

pub view HabitChart(own: Account, day: Day, height: Int) {
  var cursor = Cursor()
  live dots = dots_for(own, day)
  live frame = frame_for(@dots, day)

  <figure class="habit">
    <svg height={height} role="group" aria-label="How late {own.customer} paid each invoice">
      <Axes frame={@frame}/>
      if usual_delay(own, day) is some(usual) {
        <line class="norm" x2="100%" y1="{@frame.y(usual)}%" y2="{@frame.y(usual)}%"/>
      }
      for at, dot in @dots key at {
        <circle
          class.open={dot.is_open}
          class.disputed={dot.debt.was_questioned()}
          cx="{@frame.x(dot.due).to_fixed(1)}%"
          cy="{@frame.y(dot.late).to_fixed(1)}%"
          r={if height > 150 { 4 } else { 3 }}
          role="img"
          aria-label={describe(dot)}
          data-tip={describe(dot)}
          id="mark-{@cursor.id(at)}"
          tabindex={@cursor.tab_index(at, @dots.size)}
          on.focus={@cursor.go_to(at)}
          on.keydown={@cursor.follow_key(event, at, @dots.size)}
        />
      }
    </svg>
    <ul class="legend">
      <li><span class="key"></span>"Paid"</li>
      <li><span class="key open"></span>"Unpaid"</li>
      <li><span class="key disputed"></span>"Disputed"</li>
      <li><span class="key norm"></span>"Usual delay"</li>
    </ul>
  </figure>
}

view Axes(frame: Frame) {
  for third in 0..=3 {
    late = frame.high * third / 3
    <line x2="100%" y1="{frame.y(late)}%" y2="{frame.y(late)}%"/>
    <text class="late" x="-6" y="{frame.y(late)}%" dy="4">"{late}d"</text>
  }
  for month in month_starts(frame.first, frame.last, 7) key month.day_number() {
    <text x="{frame.x(month.day_number())}%" y="100%" dy="14">{month_label(month)}</text>
  }
}

fn describe(dot: Dot) -> Text {
  state = if dot.is_open { "unpaid" } else { "paid" }
  "{dot.invoice}: {money(dot.debt.total)} {state}, {lateness(dot.late)}"
}
