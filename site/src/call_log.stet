// The calls that have been logged, which are kept apart from the ledger.
import json { Json }
import page
import storage
import ./desk
import ./rules/diary { Diary, Filed }
import ./rules/logged_call { LoggedCall }
import ./rules/logged_calls_file { not_yet_in }

// `order` is larger for a call that was added later.
data Kept { order: Int, call: LoggedCall }
Kept is Json

// These are private, so that a view can only see the calls that `diary` has. Each real call is a
// record of its own, so that two tabs can't overwrite each other's.
live real = storage.records<Kept>("calls", shows_notice: false)
var invented = Map<Text, Kept>()

pub live is_real = desk.source is :file(_)
live kept = if @is_real { @real.all } else { @invented }

live log = @kept
  .map((id, it) => (it.order, Filed(id, it.call)))
  .sorted_by(it => (it.0, it.1.id[..]))
  .map(it => it.1)

pub live diary = Diary(@log, desk.known)

pub live is_loading = @is_real and @real.is_loading
pub live has_failed_to_keep = @real.has_failed
pub live has_failed_to_read = @real.is_unavailable or not @real.unreadable.is_empty()

pub fn add(calls: [LoggedCall]) {
  // The clock puts these after any calls that this tab hasn't read yet.
  first = max((@kept.map((_, it) => it.order).max() else 0) + 1, Clock.now().ms())
  for at, call in calls {
    (id, added) = (page.uuid(), Kept { order: first + at, call })
    if @is_real { @real.set(id, added) } else { @invented[id] = added }
  }
}

// Returns how many weren't already there.
pub fn add_missing(calls: [LoggedCall]) -> Int {
  missing = not_yet_in(@log.map(it => it.call), calls)
  add(missing)
  missing.size
}

pub fn remove(id: Str) {
  if @is_real { @real.remove(id) } else { _ = @invented.swap_remove(id) }
}

task clear_for_each_ledger {
  restart on desk.ledgers_opened

  @invented = Map()
}
