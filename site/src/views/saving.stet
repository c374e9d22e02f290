import browser

// Without the byte-order mark, Excel gets accented letters wrong.
pub fn save_csv(name: Str, text: Str) { Files.download(File(["\u{feff}{text}"], name)) }
