import ../rules/books { rebuild }
import ../rules/rolls
import ../sample/invent { invent_ledger }

// Whether these stretches, each a top and a thickness, cover the bar's side with no gap. A ribbon
// is drawn at least one unit thick, so they may be off by that much.
fn covers(stretches: [(F64, F64)], bar: Bar) -> Bool {
  own = stretches.filter(((top, _)) => bar.y - 0.01 <= top <= bar.y + bar.height)
  ends = own.map(((top, thickness)) => top + thickness) + [bar.y]
  starts = own.map(((top, _)) => top) + [bar.y + bar.height]
  ends.all(end => starts.any(start => (start - end).abs() <= 1.0))
    and starts.all(start => ends.any(end => (start - end).abs() <= 1.0))
}

test "the ribbons that meet a bar cover each of its sides" {
  invoices = rebuild(invent_ledger(each(1..4), 20_878), 20_878).accounts.flat_map(it => it.invoices)
  layout = Layout(rolls.periods(invoices, 20_878, 4, none), 880.0)
  for at, column in layout.columns {
    leaving = layout.ribbons.filter(it => (it.from.x - column.x - bar_width).abs() < 0.01)
    entering = layout.ribbons.filter(it => (it.to.x - column.x).abs() < 0.01)
    for bar in column.bars {
      expect at == 4 or covers(leaving.map(it => (it.from.y, it.thickness)), bar)
      expect at == 0 or covers(entering.map(it => (it.to.y, it.thickness)), bar)
      expect bar.y + bar.height <= height
    }
  }
}
