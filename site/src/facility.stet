// A facility's records, and the rent reviews that are in them.
import ./calendar { Month, days_in_month }
import ./matching { Case, are_distinct }
import ./origin { Origin }
import ./units { Review, Tenancy, Unit, increase_of, is_size_of }

pub table Group | label: Str {
  raised        | "Rent raised"
  unchanged     | "Unchanged"
}

// Nothing is known of the month `records_end`, or of any after it.
pub data Facility { name: Text, origin: Origin, units: List<Unit>, records_end: Month }

// Only a tenancy's first review decides its group, and a cut puts it in neither.
fn is_in(tenancy: Tenancy, group: Group) -> Bool {
  first = tenancy.reviews.first() else return false
  if group == :raised { first.rent > tenancy.rent } else { first.rent == tenancy.rent }
}

// Says whether a case tells the truth about the tenancy that it points to.
pub spec fn Facility.records(self, case: Case) -> Bool {
  unit = @units.get(case.unit) else return false
  tenancy = unit.tenancies.get(case.tenancy) else return false
  review = tenancy.reviews.get(case.review) else return false
  case.unit_type == unit.unit_type
    and case.is_special == tenancy.is_special
    and case.rent
      == (if case.review == 0 { tenancy.rent } else { tenancy.reviews[case.review - 1].rent })
    and case.rent <= review.rent
    and is_size_of(case.increase, case.rent, review.rent)
    and case.start == review.month
    and case.stay == (case.start * days_in_month - tenancy.moved_in) / days_in_month
}

pub spec fn Facility.has(self, case: Case, group: Group) -> Bool {
  @records(case) and case.review == 0 and (case.increase is none) == (group == :unchanged)
}

// This takes in later reviews too, which are in no group.
pub spec fn Facility.has_increase(self, case: Case) -> Bool {
  @records(case) and case.increase is not none
}

spec fn Facility.has_later(self, case: Case) -> Bool { @has_increase(case) and case.review > 0 }

pub spec fn Facility.count(self, group: Group) -> Int {
  @units.sum(unit => unit.tenancies.count(tenancy => is_in(tenancy, group)))
}

pub spec fn Facility.count_later_increases(self) -> Int {
  @units.sum(unit => unit.tenancies.sum(tenancy => later_rises(tenancy.reviews)))
}

spec fn later_rises(reviews: [Review]) -> Int {
  range_list(1, reviews.size).count(at => reviews[at].rent > reviews[at - 1].rent)
}

pub fn Facility.count_special(self) -> Int {
  @units.sum(unit => unit.tenancies.count(tenancy => tenancy.is_special))
}

fn Facility.case_at(self, unit_at: Size, tenancy_at: Size, review_at: Size) -> Case {
  unit = @units[unit_at]
  tenancy = unit.tenancies[tenancy_at]
  review = tenancy.reviews[review_at]
  rent = if review_at == 0 { tenancy.rent } else { tenancy.reviews[review_at - 1].rent }
  Case {
    unit: unit_at,
    tenancy: tenancy_at,
    review: review_at,
    unit_type: unit.unit_type,
    start: review.month,
    stay: (review.month * days_in_month - tenancy.moved_in) / days_in_month,
    rent,
    increase: increase_of(rent, review.rent),
    is_special: tenancy.is_special,
  }
}

// Lists each of a group's tenancies once.
pub fn Facility.cases(self, group: Group) -> List<Case> {
  claim result.size == @count(group)
  claim every case in result { @has(case, group) }
  claim every case: Case {
    if @has(case, group) { result.has(case) }
  }

  claim are_distinct(result)

  var cases = List<Case>()
  for unit_at, unit in @units {
    invariant are_distinct(cases) and every case in cases { case.unit < unit_at }

    for tenancy_at, tenancy in unit.tenancies {
      invariant every case: Case {
        if @has(case, group) and case.is_before(unit_at, tenancy_at) { cases.has(case) }
      }

      if is_in(tenancy, group) { cases.push(@case_at(unit_at, tenancy_at, 0)) }
    }
  }

  cases
}

// Lists once each increase that came after its tenancy's first review.
pub fn Facility.later_increases(self) -> List<Case> {
  claim result.size == @count_later_increases()
  claim every case: Case { result.count_of(case) == Int(@has_later(case)) }

  var cases = List<Case>()
  for unit_at, unit in @units {
    invariant every case: Case {
      cases.count_of(case) == Int(@has_later(case) and case.unit < unit_at)
    }

    spec so_far = cases.size
    for tenancy_at, tenancy in unit.tenancies {
      invariant cases.size
        == so_far + unit.tenancies[..tenancy_at].sum(done => later_rises(done.reviews))

      spec before = cases.size
      for review_at in 1..tenancy.reviews.size {
        invariant cases.size
          == before + range_list(1, review_at)
            .count(at => tenancy.reviews[at].rent > tenancy.reviews[at - 1].rent)
        invariant every case: Case {
          is_done = case.is_before(unit_at, tenancy_at)
            or (case.is_before(unit_at, tenancy_at + 1) and case.review < review_at)
          cases.count_of(case) == Int(@has_later(case) and is_done)
        }

        case = @case_at(unit_at, tenancy_at, review_at)
        if case.increase is not none { cases.push(case) }
      }
    }
  }

  cases
}
