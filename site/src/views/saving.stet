import browser
import widgets/toasts

// Without the byte-order mark, Excel gets accented letters wrong.
pub fn save_csv(name: Str, text: Str) { Files.download(File(["\u{feff}{text}"], name)) }

pub fn refuse(name: Str, reason: Str) {
  toasts.show("{name} wasn't opened: {reason}.", kind: :error, duration: 15s)
}
