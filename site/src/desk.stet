// The page's state: which ledger is open, and the day that it's seen on.
import locale
import ./rules/books { rebuild }
import ./rules/ledger { Day, Entry }
import ./sample/invent { invent_ledger }

// Playing takes about this many frames to get through a ledger, however long that is.
const frames_to_play = 300

// A ledger that's no older than this opens on today, so that the calls made since it ends show.
pub const days_kept_current = 14

pub type Source = invented(seed: Int) | file(name: Text)

pub var today = local_day()

// This is private, so that a view can only see the entries that `known` has.
var entries = invent_ledger(1, @today)

pub var source = Source.invented(1)
pub var day = @today
pub var is_playing = false

// This tells one ledger from the next, which `source` can't if two files have the same name.
pub var ledgers_opened = 0

pub live first_day = @entries.map(entry => entry.recorded).min() else @today
pub live last_day = max(last_recorded(@entries), @today)
pub live known = rebuild(@entries, @day)

fn local_day() -> Day {
  locale.local_date(Clock.now())?.day_number() else panic("today is a date")
}

// The page may have been left open overnight, and a call mustn't be recorded yesterday.
pub fn check_the_date() { @today = local_day() }

fn last_recorded(opened: [Entry]) -> Day { opened.map(entry => entry.recorded).max() else @today }

pub fn go_to(wanted: Day) {
  @is_playing = false
  @day = wanted.clamp(@first_day, @last_day)
}

pub fn play_or_pause() {
  if @day == @last_day { @day = @first_day }
  @is_playing = not @is_playing
}

task play {
  run while @is_playing

  while @day < @last_day {
    await sleep(100ms)
    @day = min(@day + (@last_day - @first_day).ceil_div(frames_to_play), @last_day)
  }

  @is_playing = false
}

pub fn invent_another() {
  seed = 2 + Random.below(9998)
  switch_to(invent_ledger(seed, @today), :invented(seed), @today)
}

pub fn open(name: Str, take opened: List<Entry>) {
  check_the_date()
  latest = last_recorded(opened)
  is_current = 1 <= @today - latest <= days_kept_current
  switch_to(opened, :file(name), if is_current { @today } else { latest })
}

fn switch_to(take opened: List<Entry>, take from: Source, wanted: Day) {
  @entries = opened
  @source = from
  @ledgers_opened += 1
  go_to(wanted)
}
