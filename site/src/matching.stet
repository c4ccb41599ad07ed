// Finds each increase a comparison. A Case says nothing of what happened after the review, so the
// choice can't favor either side.
import ./calendar { Month, season_number, season_of }
import ./origin { Origin }
import ./units { Increase, Rent, UnitType }

// The most by which two tenants' lengths of stay may differ, in months.
pub const stay_tolerance = 2

// In an owner's own records, the most by which a comparison's rent may differ from an increase's
// rent before the review, as a percentage of that.
pub const rent_tolerance = 3

// A tenancy as it stood just before a rent review. `unit`, `tenancy` and `review` are its position
// in the records.
pub data Case {
  unit: Size,
  tenancy: Size,
  review: Size = 0,
  unit_type: UnitType,
  start: Month,
  stay: Size,
  rent: Rent,
  increase: Increase?,
  is_special: Bool = false,
}

pub spec fn Case.is_same_tenancy(self, other: Case) -> Bool {
  @unit == other.unit and @tenancy == other.tenancy
}

pub spec fn Case.is_before(self, unit: Int, tenancy: Int) -> Bool {
  @unit < unit or (@unit == unit and @tenancy < tenancy)
}

pub spec fn are_distinct(cases: [Case]) -> Bool {
  every i in 0..cases.size {
    every j in 0..i { not cases[i].is_same_tenancy(cases[j]) }
  }
}

// What README.md asks of a pair. This and `is_nearer` share no helper or limit with the code that
// they judge, so that one slip can't change both.
pub spec fn suits(other: Case, raised: Case, origin: Origin) -> Bool {
  other.unit != raised.unit
    and other.unit_type == raised.unit_type
    and raised.stay - 2 <= other.stay <= raised.stay + 2
    and (other.start + 1) % 12 / 3 == (raised.start + 1) % 12 / 3
    and (origin == :invented or raised.start - 2 <= other.start <= raised.start + 2)
    and (origin == :invented or 97 * raised.rent <= 100 * other.rent <= 103 * raised.rent)
    and not (other.is_special or raised.is_special)
}

// The closer stay wins, then the closer rent, then the closer date.
pub spec fn is_nearer(one: Case, other: Case, raised: Case) -> Bool {
  by_stay = (one.stay - raised.stay).abs() - (other.stay - raised.stay).abs()
  by_rent = (one.rent - raised.rent).abs() - (other.rent - raised.rent).abs()
  by_date = (one.start - raised.start).abs() - (other.start - raised.start).abs()
  by_stay < 0 or (by_stay == 0 and (by_rent < 0 or (by_rent == 0 and by_date < 0)))
}

// Real prices drift, so only invented records may compare one year with another.
fn season_key(month: Month, origin: Origin) -> Int {
  match origin {
    :invented => Int(season_of(month))
    :own => season_number(month)
  }
}

// Two tenancies of one unit would share its empty months, so they're never compared. One on special
// terms is like no other.
fn is_suitable(other: Case, raised: Case, origin: Origin) -> Bool {
  claim result == suits(other, raised, origin)

  raised.unit_type == other.unit_type
    and (raised.stay - other.stay).abs() <= stay_tolerance
    and season_key(raised.start, origin) == season_key(other.start, origin)
    and (origin == :invented
      or 100 * (raised.rent - other.rent).abs() <= rent_tolerance * raised.rent)
    and raised.unit != other.unit
    and not raised.is_special
    and not other.is_special
}

// Among suitable tenancies, the nearest has the closest stay, then rent, then date.
fn distance(a: Case, b: Case) -> (Int, Int, Int) {
  ((a.stay - b.stay).abs(), (a.rent - b.rent).abs(), (a.start - b.start).abs())
}

fn nearest_free(raised: Case, comparisons: [Case], is_taken: [Bool], origin: Origin) -> Size? {
  require is_taken.size == comparisons.size
  claim if result is some(at) {
    at < comparisons.size and not is_taken[at] and suits(comparisons[at], raised, origin)
  } else {
    every at, other in comparisons { is_taken[at] or not suits(other, raised, origin) }
  }

  claim every at, other in comparisons {
    if result is some(best) and not is_taken[at] and suits(other, raised, origin) {
      not is_nearer(other, comparisons[best], raised)
    }
  }

  var nearest: Size? = none
  for at, other in comparisons {
    if is_taken[at] or not is_suitable(other, raised, origin) { continue }
    if nearest is some(best) and distance(raised, comparisons[best]) <= distance(raised, other) {
      continue
    }

    nearest = at
  }

  nearest
}

// Returns the position of each increase's comparison, or none if it has no suitable one.
pub fn find_partners(increases: [Case], comparisons: [Case], origin: Origin) -> List<Size?> {
  claim result.size == increases.size
  claim every i, partner in result {
    if partner is some(at) {
      at < comparisons.size and suits(comparisons[at], increases[i], origin)
    }
  }

  // No comparison is used twice.
  claim every i in 0..result.size {
    every j in 0..i { result[i] is none or result[i] != result[j] }
  }

  // An increase only goes without when all that would suit it have been used.
  claim every i, partner in result {
    every at, other in comparisons {
      if partner is none and suits(other, increases[i], origin) { result.has(some(at)) }
    }
  }

  // It only passes over a nearer one that an earlier increase has taken.
  claim every i, partner in result {
    every at, other in comparisons {
      if partner is some(best)
          and suits(other, increases[i], origin)
          and is_nearer(other, comparisons[best], increases[i]) {
        result[..i].has(some(at))
      }
    }
  }

  var is_taken = List.filled(comparisons.size, false)
  var partners = List<Size?>()
  for raised in increases {
    invariant every at in 0..comparisons.size { is_taken[at] == partners.has(some(at)) }

    partner = nearest_free(raised, comparisons, is_taken, origin)
    if partner is some(at) { is_taken[at] = true }
    partners.push(partner)
  }

  partners
}
