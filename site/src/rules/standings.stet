// Who owes what, by customer and by region.
import ./bands { Aging, age, combine }
import ./books { Books }
import ./habit { Habit, habit_of }

pub data Standing { customer: Text, region: Text, aging: Aging, habit: Habit? }
pub data Region { key name: Text, aging: Aging }

pub fn by_customer(known: Books) -> List<Standing> {
  claim result.sum(it => it.aging.owed) == known.entries.sum(entry => entry.effect())

  known.accounts.map(account => Standing {
    customer: account.customer,
    region: account.region,
    aging: age(account, known.day),
    habit: habit_of(account, known.day),
  })
}

pub fn by_region(customers: [Standing]) -> List<Region> {
  var agings = Map<Text, List<Aging>>()
  for it in customers { agings.get_or_insert(it.region, []).push(it.aging) }
  agings.map((name, own) => Region { name, aging: combine(own) }).sorted_by(it => it.name[..])
}
