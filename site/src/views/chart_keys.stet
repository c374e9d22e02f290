// A chart is one stop for Tab. The arrows then go from mark to mark, and each shows its tooltip.
import page
import widgets/list_keys

pub type Cursor { chart: Text, at: Size = 0 }

pub fn Cursor.new() -> Cursor { Cursor { chart: page.uuid() } }

pub fn Cursor.id(self, mark: Int) -> Text { "{@chart}-{mark}" }

// Tab comes back to the mark that last had the focus, unless the chart now has too few.
pub fn Cursor.tab_index(self, mark: Size, marks: Size) -> Int {
  if mark == min(@at, marks - 1) { 0 } else { -1 }
}

pub fn Cursor.go_to(edit self, mark: Size) { @at = mark }

pub fn Cursor.follow_key(self, event: KeyEvent, mark: Size, marks: Size) {
  if event.alt or event.ctrl or event.meta { return }
  move = list_keys.move_for(event.key, :row) else return
  event.prevent_default()
  next = list_keys.item_after(move, mark, marks, :stop, _ => true) else return
  Window.focus("mark-{@id(next)}")
}
