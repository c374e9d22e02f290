// The calls that have been logged, which are kept apart from the ledger.
import page
import ./desk
import ./rules/diary { Diary, Filed }
import ./rules/logged_call { LoggedCall }

// `order` is larger for a call that was added later.
data Kept { order: Int, call: LoggedCall }

// These are private, so that a view can only see the calls that `diary` has.
var kept = Map<Text, Kept>()

live log = @kept.map((id, it) => (it.order, Filed(id, it.call)))
  .sorted_by(it => (it.0, it.1.id[..]))
  .map(it => it.1)

pub live diary = Diary(@log, desk.known)

pub fn add(calls: [LoggedCall]) {
  first = (@kept.map((_, it) => it.order).max() else 0) + 1
  for at, call in calls { @kept[page.uuid()] = Kept { order: first + at, call } }
}

pub fn remove(id: Str) { _ = @kept.swap_remove(id) }

task clear_for_each_ledger {
  restart on desk.ledgers_opened

  @kept = Map()
}
