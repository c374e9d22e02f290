// Ledgers as a controller would write them, for the page's tests to open and add rows to.

pub const ledger_heading = "recorded,dated,customer,region,kind,invoice,amount,due,note"

// Six rows that give a customer a usual delay: five payments of invoice H, all on time.
pub fn usually_on_time(customer: Str) -> Text {
  "2026-01-05,,{customer},North,invoice,H,500.00,2026-02-04,"
    + "\n2026-02-04,,{customer},North,payment,H,100.00,,".repeat(5)
}

// Ash is the only customer, and has $10,000 due on October 1.
pub const lone_ledger = """
  {ledger_heading}
  {usually_on_time("Ash")}
  2026-09-01,,Ash,North,invoice,A1,10000.00,2026-10-01,
  """

// Ash and Birch have slipped, and Cedar is too new to rank. Today nobody has old debt.
pub const slipping_ledger = """
  {ledger_heading}
  {usually_on_time("Ash")}
  {usually_on_time("Birch")}
  2026-11-01,,Ash,North,invoice,A1,10000.00,2026-12-01,
  2026-12-02,,Birch,North,invoice,B1,4000.00,2027-01-01,
  2026-12-16,,Cedar,North,invoice,C1,700.00,2027-01-15,
  """

// Ash skipped A1 and paid A2 on time, Birch has slipped, and Cedar is too new to rank. Today both
// Ash and Cedar have old debt.
pub const old_debt_ledger = """
  {ledger_heading}
  {usually_on_time("Ash")}
  {usually_on_time("Birch")}
  2026-10-31,,Ash,North,invoice,A1,5000.00,2026-11-30,
  2027-01-02,,Ash,North,invoice,A2,100000.00,2027-02-01,
  2027-02-01,,Ash,North,payment,A2,100000.00,,
  2026-12-02,,Birch,North,invoice,B1,4000.00,2027-01-01,
  2026-10-02,,Cedar,North,invoice,C1,700.00,2026-11-01,
  """

pub const calls_heading = "recorded,customer,again,amount,by,note"
pub const birch_promises = "2027-02-01,Birch,2027-02-08,3000.00,2027-02-15,Spoke to accounts"

pub fn with_rows(file: Str, rows: [Text]) -> Text { "{file}\n{rows.join("\n")}\n" }
