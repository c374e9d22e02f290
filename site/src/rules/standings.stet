// Who owes what, by customer and by region.
import ./bands { Aging, Band, age, combine, open_in }
import ./books { Books, entries_of }
import ./habit { Habit, habit_of }

pub data Standing { customer: Text, region: Text, aging: Aging, habit: Habit? }
pub data Region { key name: Text, aging: Aging }

pub fn by_customer(known: Books) -> List<Standing> {
  claim result.sum(it => it.aging.owed) == known.entries.sum(entry => entry.effect())

  // Each account has a row, with its own bands, and the total of its customer's own entries.
  claim result.size == known.accounts.size
  claim every at, account in known.accounts {
    row = result[at]
    row.customer == account.customer
      and row.region == account.region
      and row.aging.owed == entries_of(known.entries, row.customer).sum(it => it.effect())
      and every band: Band {
        row.aging.in_band(band) == open_in(account.invoices, known.day, band)
      }
  }

  known.accounts.map(account => Standing {
    customer: account.customer,
    region: account.region,
    aging: age(account, known.day),
    habit: habit_of(account, known.day),
  })
}

pub fn by_region(customers: [Standing]) -> List<Region> {
  // The regions add up to the total owed.
  claim result.sum(it => it.aging.owed) == customers.sum(it => it.aging.owed)

  // Each customer's region is there once, with just what its own customers owe.
  claim every it in customers {
    any region in result { region.name == it.region }
  }

  claim result.all_distinct(region => region.name)
  claim every region in result {
    own = customers.filter(it => it.region == region.name)
    own.size > 0 and region.aging.owed == own.sum(it => it.aging.owed) and every band: Band {
      region.aging.in_band(band) == own.sum(it => it.aging.in_band(band))
    }
  }

  groups = customers.group_by(it => it.region)
  regions = groups.map((name, own) => Region { name, aging: total_of(own) })
  proof {
    sum_by_groups(customers, it => it.region, groups, it => it.aging.owed)
    prove regions.sum(it => it.aging.owed)
      == groups.entry_list().sum(group => group.value.sum(it => it.aging.owed))
    prove regions.all_distinct(region => region.name)
    prove every it in customers {
      any region in regions { region.name == it.region }
    }
  }

  regions.sorted_by(it => it.name[..])
}

fn total_of(customers: [Standing]) -> Aging {
  claim result.owed == customers.sum(it => it.aging.owed)
  claim every band: Band {
    result.in_band(band) == customers.sum(it => it.aging.in_band(band))
  }

  combine(customers.map(it => it.aging))
}
