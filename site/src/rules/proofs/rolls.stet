// The steps from each invoice's move to the claims of `period` and `periods`.
part of rolls

spec fn are_moves_of(moves: [Move], invoices: [Invoice], start: Int, end: Int) -> Bool {
  moves.size == invoices.size and every at, it in invoices {
    is_in_band(start - it.due, moves[at].from)
      and is_in_band(end - it.due, moves[at].to)
      and moves[at].before == it.was_open(start)
      and moves[at].after == it.was_open(end)
  }
}

// What went from one band to another.
spec fn Move.carried(self) -> Int {
  if @before > 0 and @from != @to { @after } else { 0 }
}

spec fn Roll.adds_up(self, moves: [Move]) -> Bool {
  @opening == moves.sum(it => if it.from == @band { it.before } else { 0 })
    and @closing == moves.sum(it => if it.to == @band { it.after } else { 0 })
    and @cleared
      == moves.sum(it => if it.from == @band and it.before > 0 { it.before - it.after } else { 0 })
    and @added == moves.sum(it => if it.to == @band and it.before == 0 { it.after } else { 0 })
    and @rolled == moves.sum(it => if it.from == @band { it.carried() } else { 0 })
    and @arrived == moves.sum(it => if it.to == @band { it.carried() } else { 0 })
}

proof fn what_rolls_arrives(rolls: [Roll], moves: [Move]) {
  require rolls.size == 5 and every at, it in rolls { Int(it.band) == at and it.adds_up(moves) }
  require every it in moves { 0 <= Int(it.to) - Int(it.from) <= 1 }
  claim rolls[0].arrived == 0 and rolls[4].rolled == 0
  claim every at in 1..5 { rolls[at].arrived == rolls[at - 1].rolled }
}

proof fn moves_give_figures(found: Roll, moves: [Move], invoices: [Invoice], start: Int, end: Int) {
  require start <= end and are_moves_of(moves, invoices, start, end) and found.adds_up(moves)
  claim found.is_about(invoices, start, end)

  prove every it in invoices { it.reduced_by(start) <= it.reduced_by(end) } by {
    an_invoice_only_shrinks(it, start, end)
  }
}

proof fn following_loses_nothing(
  found: Period,
  invoices: [Invoice],
  days: [Int],
  at: Int,
  band: Band?,
) {
  require 0 <= at < days.size - 1 and found.start == days[at] and found.end == days[at + 1]
  require found.is_about(ever_open_in(invoices, days, band))
  claim found.has_all_of(invoices, band)

  prove every it in invoices {
    if was_open_in(it, found.start, band) or was_open_in(it, found.end, band) {
      days.any(day => was_open_in(it, day, band))
    }
  }
}
