import icons { Icon }
import ../rules/standings { by_region }
import ../scope
import ./band_bar { BandBar }
import ./words { money, rough_money }

pub view Regions() {
  <div class="regions" role="group" aria-label="Regions">
    for region in by_region(scope.everyone) {
      <button
        class="plain choice"
        aria-pressed={scope.region == region.name}
        data-tip="{money(region.aging.owed)} owed, with {money(region.aging.overdue())} overdue"
        on.click={scope.toggle_region(region.name)}
      >
        <span class="name">{region.name}</span>
        <strong>{rough_money(region.aging.owed)}</strong>
        <BandBar aging={region.aging}/>
      </button>
    }
  </div>
}

pub view Chips() {
  <div class="chips" tabindex="-1">
    if scope.band is some(band) {
      <Chip label={band.label} on.remove={scope.toggle_band(band)}/>
    }
    if scope.region is some(name) {
      <Chip label={name} on.remove={scope.toggle_region(name)}/>
    }
    if scope.customer is some(name) {
      <Chip label={name} on.remove={scope.toggle_customer(name)}/>
    }
    if scope.band is none and scope.region is none and scope.customer is none {
      <span class="muted">"Click a band, region or customer to filter"</span>
    } else {
      <button class="ghost small" on.click={scope.clear()}>"Show all"</button>
    }
  </div>
}

view Chip(label: Str, on.remove) {
  <button class="primary small" aria-label="Remove the filter {label}" on.click={on.remove()}>
    {label}
    <Icon name={icons.x}/>
  </button>
}
