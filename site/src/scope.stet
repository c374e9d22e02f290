// The part of the books that's being looked at. Choosing something a second time lets it go.
import ./desk
import ./rules/bands { Band, combine }
import ./rules/standings { by_customer }

pub var band: Band? = none
pub var region: Text? = none
pub var customer: Text? = none

pub live everyone = by_customer(desk.known)

pub live aging =
  combine(@everyone.filter(it => includes(it.customer, it.region)).map(it => it.aging))

pub live invoices =
  desk.known.accounts.filter(it => includes(it.customer, it.region)).flat_map(it => it.invoices)

// It's none for a customer who wasn't on the books yet.
pub live chosen_account = desk.known.accounts.first_where(it => @customer == it.customer)

pub fn includes_region(name: Str) -> Bool { @region is none or @region == name }

fn includes(name: Str, region_name: Str) -> Bool {
  includes_region(region_name) and (@customer is none or @customer == name)
}

pub fn toggle_band(chosen: Band) {
  @band = if @band == chosen { none } else { chosen }
}

pub fn toggle_region(take name: Text) {
  @region = if @region == name { none } else { name }
  if @region is not none { @customer = none }
}

pub fn toggle_customer(take name: Text) {
  @customer = if @customer == name { none } else { name }
}

pub fn clear() {
  @band = none
  @region = none
  @customer = none
}

task clear_for_each_ledger {
  restart on desk.ledgers_opened

  clear()
}
