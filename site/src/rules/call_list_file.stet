// The call list as a CSV file, which is only ever saved.
import csv
import ./ledger { Dollars }
import ./outcome { Listing }

pub fn write(rows: [Listing]) -> Text {
  var sheet = csv.Writer.for_people(',')
  sheet.write_row(["Customer", "Region", "Usual delay in days", "Slip in days", "To chase"])
  for row in rows {
    (usual, slip) = row.habit.map(it => ("{it.usual}", "{it.slip}")) else ("", "")
    sheet.write_row([row.customer, row.region, usual, slip, "{Dollars.units(row.to_chase)}"])
  }

  sheet.take_text()
}
