import ../rules/bands { Band }
import ../scope
import ./words { money, percent }

// The bands are laid out as a sum, so that anyone can check it.
pub view BandSum() {
  <section class="sum" aria-label="Overdue bands">
    for band in Band.all { <BandTile band={band}/> }
    <div class="tile minus">
      <span class="name">"Unapplied credits"</span>
      <strong>{money(scope.aging.unapplied)}</strong>
      <small>"Not yet on an invoice"</small>
    </div>
    <div class="tile total">
      <span class="name">{total_label()}</span>
      <strong>{money(scope.aging.owed)}</strong>
      <small>"{money(scope.aging.disputed)} is disputed"</small>
    </div>
  </section>
}

fn total_label() -> Text {
  if scope.customer is some(name) { return "Owed by {name}" }
  if scope.region is some(name) { return "Owed in {name}" }
  "Total owed"
}

view BandTile(band: Band) {
  live amount = scope.aging.in_band(band)

  <button
    class="plain choice tile band-{band.name}"
    aria-pressed={scope.band == band}
    on.click={scope.toggle_band(band)}
  >
    <span class="name"><span class="swatch"></span>{band.label}</span>
    <strong>{money(@amount)}</strong>
    <small>"{percent(@amount, scope.aging.open()).to_fixed(0)}% of what's open"</small>
  </button>
}
