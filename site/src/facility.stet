// A facility's records, and the rent reviews that are in them.
import ./calendar { Month, days_in_month }
import ./matching { Case, are_distinct }
import ./units { Tenancy, Unit, increase_of }

pub table Group | label: Str {
  raised        | "Rent raised"
  unchanged     | "Unchanged"
}

// Nothing is known of the month `records_end`, or of any after it.
pub data Facility { name: Text, units: List<Unit>, records_end: Month }

// Only a tenancy's first review decides its group, and a cut puts it in neither.
fn is_in(tenancy: Tenancy, group: Group) -> Bool {
  first = tenancy.reviews.first() else return false
  if group == :raised { first.rent > tenancy.rent } else { first.rent == tenancy.rent }
}

// Says whether a case tells the truth about the tenancy that it points to.
pub spec fn Facility.records(self, case: Case) -> Bool {
  unit = @units.get(case.unit) else return false
  tenancy = unit.tenancies.get(case.tenancy) else return false
  review = tenancy.reviews.first() else return false
  case.unit_type == unit.unit_type
    and case.rent == tenancy.rent
    and case.rent <= review.rent
    and case.increase == increase_of(tenancy.rent, review.rent)
    and case.start == review.month
    and case.stay == (case.start * days_in_month - tenancy.moved_in) / days_in_month
}

pub spec fn Facility.has(self, case: Case, group: Group) -> Bool {
  @records(case) and (case.increase is none) == (group == :unchanged)
}

pub spec fn Facility.count(self, group: Group) -> Int {
  @units.sum(unit => unit.tenancies.count(tenancy => is_in(tenancy, group)))
}

// Lists each of a group's tenancies once.
pub fn Facility.cases(self, group: Group) -> List<Case> {
  claim result.size == @count(group)
  claim every case in result { @has(case, group) }
  claim every case: Case {
    if @has(case, group) { result.has(case) }
  }

  claim are_distinct(result)

  var cases = List<Case>()
  for unit_at, unit in @units {
    invariant are_distinct(cases) and every case in cases { case.unit < unit_at }

    for tenancy_at, tenancy in unit.tenancies {
      invariant every case: Case {
        if @has(case, group) and case.is_before(unit_at, tenancy_at) { cases.has(case) }
      }

      if not is_in(tenancy, group) { continue }
      review = tenancy.reviews[0]
      cases.push(Case {
        unit: unit_at,
        tenancy: tenancy_at,
        unit_type: unit.unit_type,
        start: review.month,
        stay: (review.month * days_in_month - tenancy.moved_in) / days_in_month,
        rent: tenancy.rent,
        increase: increase_of(tenancy.rent, review.rent),
      })
    }
  }

  cases
}
