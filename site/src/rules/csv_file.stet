// What reading a ledger and reading a file of calls have in common.
import csv

// Why a file was refused. It's worded to follow “wasn't opened:”.
pub data Unreadable { reason: Text }

// An old Mac ends lines in CR. `csv.repair` leaves those inside a note, which are lines too.
pub fn with_line_feeds(file: Str) -> Text {
  if file.has('\n') { csv.repair(file, ',') } else { file.replace("\r", "\n") }
}

// A spreadsheet saves a blank row as bare commas.
pub fn is_blank(row: [Text]) -> Bool { row.all(cell => cell.is_empty()) }
