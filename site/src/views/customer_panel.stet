import fields
import extra/data_table { column }
import ../desk
import ../rules/bands { Band }
import ../rules/standings { Standing }
import ../scope
import ./words { date, days, lateness, money, money_or_dash }

// A band's field has the band's name.
data Row {
  customer: Text,
  region: Text,
  current: Int,
  to_30: Int,
  to_60: Int,
  to_90: Int,
  over_90: Int,
  unapplied: Int,
  owed: Int,
  disputed: Int,
  usual: Int?,
  slip: Int?,
}

pub Row is fields.Fields

fn row_for(it: Standing) -> Row {
  Row {
    customer: it.customer,
    region: it.region,
    current: it.aging.in_band(:current),
    to_30: it.aging.in_band(:to_30),
    to_60: it.aging.in_band(:to_60),
    to_90: it.aging.in_band(:to_90),
    over_90: it.aging.in_band(:over_90),
    unapplied: -it.aging.unapplied,
    owed: it.aging.owed,
    disputed: it.aging.disputed,
    usual: it.habit?.usual,
    slip: it.habit?.slip,
  }
}

fn is_listed(it: Standing) -> Bool {
  if scope.band is some(band) and it.aging.in_band(band) == 0 { return false }
  scope.includes_region(it.region)
}

live columns = [column("customer", "Customer"), column("region", "Region")]
  + Band.all.map(band => column(band.name, band.label, cell_class: "wide-only", searchable: false))
  + [
    column("unapplied", "Unapplied", cell_class: "wide-only", searchable: false),
    column("owed", "Owed", searchable: false),
    column("disputed", "Disputed", cell_class: "wide-only", searchable: false),
    column("usual", "Usually", searchable: false),
    column("slip", "Slip", searchable: false),
  ]

pub view CustomerPanel() {
  live rows = scope.everyone.filter(it => is_listed(it)).map(row_for)
  live table = data_table.table(@rows, row => row.customer, @columns, default_sort: "-owed")

  <section class="card panel" id="customers">
    <header>
      <hgroup><h2>"Who owed what"</h2><p>{caption()}</p></hgroup>
      <data_table.Search table={@table}/>
    </header>
    <data_table.Table
      table={@table}
      label="Customers"
      empty="No customer fits these filters."
      class="pin-first"
      cell={Cell}
    />
    <data_table.Footer table={@table}/>
  </section>
}

fn caption() -> Text {
  place = if scope.region is some(name) { " in {name}" } else { "" }
  owing = if scope.band is some(band) { " with money in “{band.label}”" } else { "" }
  "Every customer{place}{owing} on {date(desk.day)}."
}

view Cell(row: Row, field: Text) {
  match field {
    "customer" => <button
      class="link"
      aria-pressed={scope.customer == row.customer}
      on.click={choose(row.customer)}
    >
      {row.customer}
    </button>
    "region" => "{row.region}"
    "current" => "{money_or_dash(row.current)}"
    "to_30" => <Overdue band={:to_30} cents={row.to_30}/>
    "to_60" => <Overdue band={:to_60} cents={row.to_60}/>
    "to_90" => <Overdue band={:to_90} cents={row.to_90}/>
    "over_90" => <Overdue band={:over_90} cents={row.over_90}/>
    "unapplied" => "{money_or_dash(row.unapplied)}"
    "owed" => <strong>{money(row.owed)}</strong>
    "disputed" => <span class.in-dispute={row.disputed > 0}>{money_or_dash(row.disputed)}</span>
    "usual" => "{row.usual.map(lateness) else "Too new"}"
    else => if row.slip is some(slip) and slip > 0 { "+{days(slip)}" } else { "–" }
  }
}

view Overdue(band: Band, cents: Int) {
  <span class="band-{band.name}" class.overdue={cents > 0}>{money_or_dash(cents)}</span>
}

// The chart is out of sight from here, so the page goes up to show what the choice did.
fn choose(customer: Str) {
  scope.toggle_customer(customer)
  if scope.customer is none { return }
  Window.focus("rolls")
  Window.scroll_to("rolls")
}
