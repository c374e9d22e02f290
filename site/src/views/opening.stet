// What opening a ledger and opening a file of calls have in common.
import widgets/toasts
import ../rules/csv_file { Unreadable }

pub fn text_of(file: File) -> Text {
  await Files.read_text(file) else fail Unreadable { reason: "it isn't UTF-8 text" }
}

pub fn refuse(file: File, problem: Unreadable) {
  toasts.show("{Files.name(file)} wasn't opened: {problem.reason}.", kind: :error, duration: 15s)
}
