import fields
import extra/data_table { column }
import ../desk
import ../rules/account { Account }
import ../rules/bands { band_on }
import ../rules/invoice { Invoice }
import ../rules/ledger { Day, Kind }
import ../rules/line_up { line_up }
import ./words { date, lateness, money, money_or_dash }

data InvoiceRow { number: Text, due: Day, late: Int, amount: Int, open: Int, disputed: Int }
pub InvoiceRow is fields.Fields

fn invoice_row(it: Invoice) -> InvoiceRow {
  InvoiceRow {
    number: it.number,
    due: it.due,
    late: desk.day - it.due,
    amount: it.amount,
    open: it.open.total,
    disputed: it.open.disputed,
  }
}

pub view OpenInvoices(own: Account) {
  // These leave room for a scroll bar in the 680 pixels that the panel gives the table.
  live columns = [
    column("number", "Invoice", width: 100, cell_class: "wrap"),
    column("due", "Due", width: 112),
    column("late", "Age", width: 132, cell_class: "wrap"),
    column("amount", "Invoiced", width: 108, cell_class: "wrap"),
    column("open", "Open", width: 108, cell_class: "wrap"),
    column("disputed", "Disputed", width: 100, cell_class: "wrap"),
  ]
  live rows = own.invoices.filter(it => it.open.total > 0).map(it => invoice_row(it))
  live table =
    data_table.table(@rows, row => row.number, @columns, default_sort: "due", is_paged: false)

  // The key starts each customer at the top. The chosen order is in `table`, and so stays.
  <data_table.Table
    key={own.customer}
    table={@table}
    label="Open invoices"
    empty="No invoices are open."
    class.sheet={not @rows.is_empty()}
  >
    view cell(row, field) {
      match field {
        "number" => "{row.number}"
        "due" => "{date(row.due)}"
        "late" => {
          if row.late > 0 { "{lateness(row.late)} " } else { "Not yet due " }
          <span class="swatch band-{band_on(desk.day, row.due).name}"></span>
        }
        "amount" => "{money_or_dash(row.amount)}"
        "open" => <strong>{money_or_dash(row.open)}</strong>
        else => <span class.in-dispute={row.disputed > 0}>{money_or_dash(row.disputed)}</span>
      }
    }
  </data_table.Table>
}

// `order` is the entry's place on the account, which sorts the entries of a single day too.
// `moved` is less than `amount` for an allocation that found too little credit, or too little open.
data EntryRow {
  order: Int,
  recorded: Day,
  dated: Day,
  kind: Text,
  note: Text,
  number: Text,
  amount: Int,
  moved: Int,
}

pub EntryRow is fields.Fields

table kind_label(kind: Kind) -> Str {
  :invoice(_)  => "Invoice"
  :payment     => "Payment"
  :credit_note => "Credit note"
  :allocation  => "Credit applied"
  :dispute     => "Dispute raised"
  :resolution  => "Dispute ended"
}

fn entry_rows(own: Account) -> List<EntryRow> {
  entries = desk.known.entries.filter(it => it.customer == own.customer)

  // The books gave the account just these entries, in this order, and `Account.record` adds to
  // `allocated` for each allocation, even one that moves nothing.
  allocated = line_up(entries, it => it.kind is :allocation, own.allocated)
  List.filled_by(entries.size, order => {
    it = entries[order]
    EntryRow {
      order,
      recorded: it.recorded,
      dated: it.dated,
      kind: kind_label(it.kind),
      note: it.note,
      number: it.invoice,
      amount: it.amount,
      moved: allocated[order] else it.amount,
    }
  })
}

pub view Entries(own: Account) {
  // The first has what the others leave, since it has the note.
  live columns = [
    column("kind", "Entry", cell_class: "wrap"),
    column("number", "Invoice", width: 100, cell_class: "wrap"),
    column("dated", "Dated", width: 112, cell_class: "wrap"),
    column("order", "Recorded", width: 112, cell_class: "wrap"),
    column("amount", "Amount", width: 132, cell_class: "wrap"),
  ]
  live rows = entry_rows(own)
  live table =
    data_table.table(@rows, row => "{row.order}", @columns, default_sort: "-order", is_paged: false)

  <data_table.Table key={own.customer} table={@table} label="All entries" class="sheet">
    view cell(row, field) {
      match field {
        "kind" => <span>"{row.kind} "<small class="muted">{row.note}</small></span>
        "number" => "{row.number}"
        "dated" => "{date(row.dated)}"
        "order" => "{date(row.recorded)}"
        else => {
          if row.moved < row.amount { "{money(row.moved)} of " }
          "{money_or_dash(row.amount)}"
        }
      }
    }
  </data_table.Table>
}
