// Where the roll chart's pieces go. Each band has a lane, and each date has a column of bars.
import ../rules/bands { Band }
import ../rules/ledger { Day }
import ../rules/rolls { Period, Roll }

pub const bar_width = 12.0
const top_margin = 22.0
const left_margin = 96.0
const right_margin = 50.0
const above_bars = 22.0
const below_bars = 10.0

// The lanes' tallest bars come to this much between them.
const all_bars = 236.0
pub const height = top_margin + all_bars + 5.0 * (above_bars + below_bars)

pub data Lane { key band: Band, top: F64, height: F64 }
pub data Column { day: Day, x: F64, bars: List<Bar> }
pub data Bar { key band: Band, cents: Int, y: F64, height: F64 }
pub data Point { x: F64, y: F64 }
pub type Flow = cleared | stayed | rolled | added

// `from` and `to` are the ends of the ribbon's top edge.
pub data Ribbon { flow: Flow, roll: Roll, cents: Int, from: Point, to: Point, thickness: F64 }

pub type Layout {
  pub readonly lanes: List<Lane> = [],
  pub readonly columns: List<Column> = [],
  pub readonly ribbons: List<Ribbon> = [],
  scale: F64,
  spacing: F64,
}

pub fn Layout.new(periods: [Period], width: F64) -> Layout {
  require not periods.is_empty()

  var layout = Layout {
    scale: all_bars / F64(max(Band.all.sum(band => peak(periods, band)), 1)),
    spacing: (width - left_margin - right_margin) / F64(periods.size),
  }

  for band in Band.all { layout.add_lane(band, peak(periods, band)) }
  layout.add_column(periods[0].start, periods[0].rolls.map(roll => roll.opening))
  for period in periods {
    for roll in period.rolls { layout.add_ribbons(roll) }
    layout.add_column(period.end, period.rolls.map(roll => roll.closing))
  }

  layout
}

fn peak(periods: [Period], band: Band) -> Int {
  own = periods.map(period => period.rolls[Int(band)])
  own.map(roll => max(roll.opening, roll.closing)).max() else 0
}

fn Layout.size_of(self, cents: Int) -> F64 { F64(cents) * @scale }

// How far down the chart it is, at this many cents below the top of a band's bar.
fn Layout.y(self, band: Band, cents: Int) -> F64 {
  @lanes[Int(band)].top + above_bars + @size_of(cents)
}

fn Layout.next_x(self) -> F64 { left_margin + F64(@columns.size) * @spacing }

fn Layout.add_lane(edit self, band: Band, cents: Int) {
  top = @lanes.last().map(lane => lane.top + lane.height) else top_margin
  @lanes.push(Lane { band, top, height: above_bars + @size_of(cents) + below_bars })
}

fn Layout.add_column(edit self, day: Day, amounts: [Int]) {
  bars = Band.all.map(band => {
    cents = amounts[Int(band)]
    Bar { band, cents, y: @y(band, 0), height: @size_of(cents) }
  })

  @columns.push(Column { day, x: @next_x(), bars: bars.filter(bar => bar.cents > 0) })
}

// From its top, a bar sends out what's cleared, what stays and what rolls, so that none cross.
// Cleared money fades out, and added money fades in, short of the other column.
fn Layout.add_ribbons(edit self, roll: Roll) {
  (band, right) = (roll.band, @next_x())
  left = right - @spacing + bar_width
  fade = (right - left) * 0.42
  next = Band.all.get(Int(band) + 1) else band
  for flow in Flow.all {
    (cents, x1, y1, x2, y2) = match flow {
      :cleared => (roll.cleared, left, @y(band, 0), left + fade, @y(band, 0))
      :stayed =>
        (roll.stayed, left, @y(band, roll.cleared), right, @y(band, roll.arrived + roll.added))
      :rolled => (roll.rolled, left, @y(band, roll.cleared + roll.stayed), right, @y(next, 0))
      :added => (roll.added, right - fade, @y(band, roll.arrived), right, @y(band, roll.arrived))
    }

    if cents == 0 { continue }
    (from, to) = (Point { x: x1, y: y1 }, Point { x: x2, y: y2 })
    @ribbons.push(Ribbon { flow, roll, cents, from, to, thickness: max(@size_of(cents), 1.0) })
  }
}

pub fn Ribbon.middle(self) -> Point {
  Point { x: (@from.x + @to.x) / 2.0, y: (@from.y + @to.y + @thickness) / 2.0 }
}

pub fn Ribbon.path(self) -> Text {
  (left, bend, right) = (@from.x.to_fixed(1), @middle().x.to_fixed(1), @to.x.to_fixed(1))
  (top1, top2) = (@from.y.to_fixed(1), @to.y.to_fixed(1))
  (low1, low2) = ((@from.y + @thickness).to_fixed(1), (@to.y + @thickness).to_fixed(1))
  "M{left} {top1}C{bend} {top1} {bend} {top2} {right} {top2}"
    + "V{low2}C{bend} {low2} {bend} {low1} {left} {low1}Z"
}
