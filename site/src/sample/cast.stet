// The invented customers of a wholesaler, and the way that each one pays.
import random { Rng }
import ../rules/ledger { Day }

const regions: List<Text> = ["North", "East", "South", "West", "Central"]

const names: List<Text> = [
  "Alder & Finch",
  "Bluewater Marine",
  "Bramble Foods",
  "Caldera Ceramics",
  "Copperline Electric",
  "Dovetail Joinery",
  "Driftwood Hotels",
  "Eastgate Pharmacy",
  "Ember Bakeries",
  "Fairlight Studios",
  "Foxglove Nurseries",
  "Granite Peak Sports",
  "Greyling Press",
  "Halcyon Spas",
  "Harrow Farm Supply",
  "Ironbark Fencing",
  "Juniper Dental",
  "Kestrel Freight",
  "Kingfisher Cycles",
  "Lantern Theatres",
  "Larkspur Schools",
  "Marlowe Interiors",
  "Meridian Labs",
  "Nettle & Thyme",
  "Northwick Dairy",
  "Oakhaven Care",
  "Orchard Street Deli",
  "Pinnacle Roofing",
  "Quarry Lane Motors",
  "Redfern Opticians",
  "Saltmarsh Brewing",
  "Sorrel Catering",
  "Tamarack Lodges",
  "Thistle Textiles",
  "Umber Paints",
  "Vantage Signs",
  "Wexford Tooling",
  "Willow Veterinary",
  "Yarrow Coffee",
  "Zephyr Cooling",
]

// This many customers are in a slump as the ledger ends, so that there's always someone to call.
const slipping_at_end = 7

// A spell of paying late. It builds up to `depth` extra days, and then eases off.
pub data Slump { start: Day, length: Int, depth: Int }

pub data Payer {
  name: Text,
  region: Text,
  joined: Day,
  terms: Int,
  days_between_orders: Int,
  typical_order: Int,
  usual_delay: Int,
  dispute_chance: F64,
  slump: Slump?,
}

pub fn payers(edit rng: Rng, first: Day, last: Day) -> List<Payer> {
  var found = List<Payer>()
  for at, name in rng.sample(names, names.size) {
    is_slipping = at < slipping_at_end
    joins_late = not is_slipping and rng.chance(0.2)
    found.push(Payer {
      name,
      region: regions[at % regions.size],
      joined: rng.between(first, if joins_late { last - 45 } else { first + 14 }),
      terms: [14, 30, 30, 30, 45][rng.below(5)],
      days_between_orders: rng.between(8, 16),
      typical_order: rng.between(30, 90).pow(2) * 100,
      usual_delay: usual_delay(edit rng),
      dispute_chance: if rng.chance(0.15) { 0.2 } else { 0.03 },
      slump: slump(edit rng, first, last, is_slipping),
    })
  }

  found
}

// Some customers are always very late. They fill the bands, but they haven't slipped.
fn usual_delay(edit rng: Rng) -> Int {
  if rng.chance(0.25) { rng.between(32, 72) } else { rng.between(-4, 22) }
}

fn slump(edit rng: Rng, first: Day, last: Day, is_slipping: Bool) -> Slump? {
  depth = rng.between(25, 95)
  if is_slipping {
    return Slump { start: last - rng.between(90, 190), length: 400, depth }
  }

  if rng.chance(0.55) { return none }
  Slump { start: rng.between(first + 110, last - 170), length: rng.between(110, 200), depth }
}

// How many days late they'll pay an invoice that's due on this day, give or take.
pub fn Payer.delay_on(self, due: Day) -> Int {
  spell = @slump else return @usual_delay
  days_inside = min(due - spell.start, spell.start + spell.length - due)
  @usual_delay + spell.depth * days_inside.clamp(0, 70) / 70
}
