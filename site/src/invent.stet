// Makes up a facility's records. The study is never told how these tenants behave, and has to find
// that out from the records.
import random { Rng }
import ./calendar { Day, Month, days_in_month, season_of }
import ./facility { Facility }
import ./names
import ./units { Percent, Review, Tenancy, Unit, UnitType, least_increase, top_of_scale }

pub const opening_year = 2012
pub const years_on_record = 15
const opening_day = opening_year * 12 * days_in_month
const records_end = (opening_year + years_on_record) * 12

// In a slack market, units take longer to let and tenants have more places to go.
pub table Market | label: Str | slowness: F64 | touchiness: F64 {
  tight          | "Tight"    | 0.4           | 0.7
  steady         | "Steady"   | 1.0           | 1.0
  slack          | "Slack"    | 1.7           | 1.4
}

// The units of one type. `touchiness` scales the chance that an increase drives a tenant out.
data Wing { unit_type: UnitType, units: Size, dollars: F64, days_to_let: F64, touchiness: F64 }

const usual_wings: List<Wing> = [
  Wing { unit_type: :locker, units: 260, dollars: 55.0, days_to_let: 35.0, touchiness: 0.6 },
  Wing { unit_type: :closet, units: 320, dollars: 85.0, days_to_let: 55.0, touchiness: 0.85 },
  Wing { unit_type: :room, units: 420, dollars: 135.0, days_to_let: 80.0, touchiness: 1.0 },
  Wing { unit_type: :studio, units: 400, dollars: 175.0, days_to_let: 110.0, touchiness: 1.15 },
  Wing { unit_type: :garage, units: 400, dollars: 225.0, days_to_let: 145.0, touchiness: 1.3 },
]

// An invented tenancy has just one review, which raises its rent or leaves it alone for good.
data Decision { month: Month, increase: Percent? }

// Most increases are near 8%, and the owner is fond of round numbers.
const increase_weights = List.filled_by(top_of_scale - least_increase + 1, i => {
  percent = least_increase + i
  hump = (-((F64(percent) - 8.0) / 5.0).powi(2)).exp()
  floor = if percent < 4 { 0.1 } else { 0.6 }
  (floor + hump) * (if percent % 5 == 0 { 1.4 } else { 1.0 })
})

// The same seed and market always give the same facility.
pub fn invent(seed: Int, market: Market) -> Facility {
  invent_with(seed, market.slowness, market.touchiness)
}

fn invent_with(seed: Int, slowness: F64, touchiness: F64) -> Facility {
  var rng = random.new(seed)
  name = names.facility(edit rng)
  var units = List<Unit>()
  for floor, usual in usual_wings {
    wing = Wing {
      ..usual,
      days_to_let: usual.days_to_let * slowness * between(edit rng, 0.75, 1.25),
      touchiness: usual.touchiness * touchiness * between(edit rng, 0.8, 1.2),
    }

    for door in 1..=wing.units {
      units.push(invent_unit(edit rng, wing, (floor + 1) * 1000 + door))
    }
  }

  Facility { name, origin: :invented, units, records_end }
}

fn between(edit rng: Rng, low: F64, high: F64) -> F64 { low + (high - low) * rng.float() }

fn invent_unit(edit rng: Rng, wing: Wing, number: Int) -> Unit {
  var unit = Unit("{number}", wing.unit_type)
  loop {
    // Every unit takes some time to clear and list, and after that it's down to luck.
    wait = wing.days_to_let * (0.4 - 0.6 * (1.0 - rng.float()).ln())
    free_from = unit.free_from() else panic("every invented tenant leaves")
    moved_in = max(free_from, opening_day) + wait.to_int_clamped(1)
    if moved_in >= records_end * days_in_month { return unit }
    unit.let_to(invent_tenancy(edit rng, wing, moved_in))
  }
}

// A tenant who's still there when the records end is shown as leaving just after.
fn invent_tenancy(edit rng: Rng, wing: Wing, moved_in: Day) -> Tenancy {
  claim result.moved_in == moved_in

  first_month = moved_in / days_in_month
  review_month = first_month + 6 + min(rng.below(26), rng.below(26))
  var review: Decision? = none
  var month = first_month + 1
  while month < records_end {
    stay = month - first_month
    if month == review_month {
      review = Decision { month, increase: decide(edit rng, month, stay) }
    }

    if rng.chance(usual_risk(month, stay) + added_risk(wing, review, month)) { break }
    month += 1
  }

  dollars = (wing.dollars * between(edit rng, 0.95, 1.05)).round().to_int_clamped(1)
  var reviews = List<Review>()
  if review is some(held) {
    reviews.push(Review { month: held.month, rent: dollars * (100 + (held.increase else 0)) })
  }

  Tenancy {
    tenant: names.tenant(edit rng),
    moved_in,
    moved_out: month * days_in_month,
    rent: dollars * 100,
    reviews,
  }
}

// The owner is bolder with settled tenants, and in the busy season. Those leave at their own rates,
// which is why an increase can't be compared with just any tenancy.
fn decide(edit rng: Rng, month: Month, stay: Int) -> Percent? {
  boldness = 0.29 + 0.009 * F64(stay) + (if season_of(month) == :summer { 0.12 } else { 0.0 })
  if not rng.chance(boldness) { return none }
  least_increase + (rng.weighted(increase_weights) else panic("the weights are positive"))
}

// Returns the chance that a tenant leaves as this month begins, for reasons of their own.
fn usual_risk(month: Month, stay: Int) -> F64 {
  restlessness = 0.016 + 0.04 * (-F64(stay) / 9.0).exp()
  match season_of(month) {
    :fall => restlessness * 1.35
    :winter => restlessness * 0.75
    :spring | :summer => restlessness
  }
}

// An increase puts people off by more than its size, and they go within three months or not at all.
fn added_risk(wing: Wing, review: Decision?, month: Month) -> F64 {
  held = review else return 0.0
  rise = F64(held.increase else 0) / 100.0
  annoyance = wing.touchiness * (0.3 * rise + 7.0 * rise * rise)
  match month - held.month {
    0 => annoyance * 0.55
    1 => annoyance * 0.35
    2 => annoyance * 0.2
    else => 0.0
  }
}
