// Pairs a facility's increases with unchanged tenancies, and follows both units of each pair.
import ./calendar { days_in_month }
import ./facility { Facility, Group }
import ./matching { Case, are_distinct, find_partners, is_nearer, suits }
import ./origin { Origin }
import ./units { Cents }

// What became of a unit in one month after a review. `has_left` is about the tenant who was
// reviewed, and the rest is about the unit, whoever is in it.
pub data Outcome { income: Cents, empty_days: Int, has_left: Bool }

pub data Side { case: Case, months: List<Outcome> }
pub data Pair { raised: Side, unchanged: Side }

// An increase is left out for the first of these that applies.
pub table Reason | label: Str {
  not_first      | "Not the first review"
  too_recent     | "Too recent to follow"
  special        | "On special terms"
  no_match       | "No suitable match"
}

pub data LeftOut { case: Case, reason: Reason }

pub type Study {
  pub readonly origin: Origin,
  pub readonly months: Size,
  pub readonly pairs: List<Pair>,
  pub readonly left_out: List<LeftOut>,
}
  // An increase is compared with a similar tenancy that was left alone, both at their first
  // reviews.
  claim every pair in @pairs {
    pair.raised.case.increase is not none
      and pair.unchanged.case.increase is none
      and pair.raised.case.review == 0
      and pair.unchanged.case.review == 0
      and suits(pair.unchanged.case, pair.raised.case, @origin)
  }
  // Both sides are followed for the same number of months.
  claim every pair in @pairs {
    pair.raised.months.size == @months and pair.unchanged.months.size == @months
  }
  // No tenancy is in two pairs.
  claim are_separate(@pairs)

// Says how many times an increase appears, whether in a pair or among those left out.
pub spec fn times_listed(case: Case, pairs: [Pair], left_out: [LeftOut]) -> Int {
  pairs.count(pair => pair.raised.case == case) + left_out.count(left => left.case == case)
}

pub spec fn are_separate(pairs: [Pair]) -> Bool {
  every i in 0..pairs.size {
    every j in 0..i {
      not pairs[i].unchanged.case.is_same_tenancy(pairs[j].unchanged.case)
        and not pairs[i].raised.case.is_same_tenancy(pairs[j].raised.case)
    }
  }
}

spec fn is_used(comparison: Case, pairs: [Pair]) -> Bool {
  any pair in pairs { pair.unchanged.case == comparison }
}

spec fn could_serve(other: Case, raised: Case, facility: Facility, months: Int) -> Bool {
  facility.has(other, :unchanged)
    and other.start + months <= facility.records_end
    and suits(other, raised, facility.origin)
}

// Says whether a side has the whole of its unit's takings, for months that are all on record.
spec fn is_faithful(side: Side, facility: Facility) -> Bool {
  facility.records(side.case)
    and side.case.start + side.months.size <= facility.records_end
    and every after, outcome in side.months {
      tenancies = facility.units[side.case.unit].tenancies
      month = side.case.start + after
      outcome.income == tenancies.sum(tenancy => tenancy.paid_in(month))
        and outcome.empty_days == days_in_month - tenancies.sum(tenancy => tenancy.days_in(month))
        and outcome.has_left == tenancies[side.case.tenancy].has_left_by(month)
    }
}

fn can_follow(facility: Facility, case: Case, months: Size) -> Bool {
  case.start + months <= facility.records_end
}

// Returns those of a group's cases that can be followed for this long, and then those that can't.
fn split_by_date(facility: Facility, group: Group, months: Size) -> (List<Case>, List<Case>) {
  claim result.0.size + result.1.size == facility.count(group)
  claim every case in result.0 {
    facility.has(case, group) and can_follow(facility, case, months)
  }

  claim every case in result.1 {
    facility.has(case, group) and not can_follow(facility, case, months)
  }

  claim every case: Case {
    if facility.has(case, group) and can_follow(facility, case, months) { result.0.has(case) }
  }

  claim are_distinct(result.0)
  claim every case: Case {
    result.0.count_of(case) + result.1.count_of(case) == Int(facility.has(case, group))
  }

  var in_time = List<Case>(), too_recent = List<Case>()
  for case in facility.cases(group) {
    if can_follow(facility, case, months) { in_time.push(case) } else { too_recent.push(case) }
  }

  (in_time, too_recent)
}

fn follow(facility: Facility, case: Case, months: Size) -> Side {
  proved require facility.records(case) and can_follow(facility, case, months)
  claim result.case == case and result.months.size == months
  claim is_faithful(result, facility)

  unit = facility.units[case.unit]
  tenancy = unit.tenancies[case.tenancy]
  var outcomes = List<Outcome>()
  for month in case.start..case.start + months {
    takings = unit.takings(month)
    outcomes.push(Outcome {
      income: takings.income,
      empty_days: takings.empty_days,
      has_left: tenancy.has_left_by(month),
    })
  }

  Side { case, months: outcomes }
}

pub fn Study.new(facility: Facility, months: Size) -> Study {
  claim result.origin == facility.origin and result.months == months

  // Every increase is listed just once, in a pair or as left out, and nothing else is listed.
  claim result.pairs.size + result.left_out.size
    == facility.count(:raised) + facility.count_later_increases()
  claim every case: Case {
    times_listed(case, result.pairs, result.left_out) == Int(facility.has_increase(case))
  }

  claim every pair in result.pairs {
    is_faithful(pair.raised, facility) and is_faithful(pair.unchanged, facility)
  }

  // No pair has a tenancy on special terms.
  claim every pair in result.pairs {
    every case in [pair.raised.case, pair.unchanged.case] {
      not facility.units[case.unit].tenancies[case.tenancy].is_special
    }
  }

  // In an owner's records, no gain rests on a gap of more than 3% in what the two already paid.
  claim every pair in result.pairs {
    (raised, unchanged) = (pair.raised.case, pair.unchanged.case)
    rent = facility.units[raised.unit].tenancies[raised.tenancy].rent
    gap = facility.units[unchanged.unit].tenancies[unchanged.tenancy].rent - rent
    facility.origin == :invented or 100 * gap.abs() <= 3 * rent
  }

  claim every left in result.left_out {
    facility.has_increase(left.case)
      and (left.reason == :not_first) == (left.case.review > 0)
      and (left.reason == :too_recent)
        == (left.case.review == 0 and left.case.start + months > facility.records_end)
      and (left.reason == :special)
        == (left.case.is_special and left.reason is not :not_first | :too_recent)
  }

  // "No suitable match" is only said when every tenancy that would suit is in another pair.
  claim every left in result.left_out {
    every other: Case {
      if left.reason == :no_match and could_serve(other, left.case, facility, months) {
        is_used(other, result.pairs)
      }
    }
  }

  // A nearer comparison is only passed over when it's in another pair.
  claim every pair in result.pairs {
    every other: Case {
      if could_serve(other, pair.raised.case, facility, months)
          and is_nearer(other, pair.unchanged.case, pair.raised.case) {
        is_used(other, result.pairs)
      }
    }
  }

  (increases, too_recent) = split_by_date(facility, :raised, months)
  (comparisons, _) = split_by_date(facility, :unchanged, months)
  var pairs = List<Pair>()
  later = facility.later_increases()
  var left_out = later.map(case => LeftOut { case, reason: :not_first })
    + too_recent.map(case => LeftOut { case, reason: :too_recent })
  partners = find_partners(increases, comparisons, facility.origin)
  for i, partner in partners {
    invariant every case: Case {
      times_listed(case, pairs, left_out)
        == later.count_of(case) + too_recent.count_of(case) + increases[..i].count_of(case)
    }

    // Each pair comes from an earlier partner, and those all differ, so the pairs do too.
    invariant every pair in pairs {
      any j in 0..i {
        partners[j] is some(at)
          and pair.raised.case == increases[j]
          and pair.unchanged.case == comparisons[at]
      }
    }

    invariant every at, other in comparisons {
      if partners[..i].has(some(at)) { is_used(other, pairs) }
    }

    invariant every left in left_out {
      every at, other in comparisons {
        if left.reason == :no_match and suits(other, left.case, facility.origin) {
          partners.has(some(at))
        }
      }
    }

    if partner is some(at) {
      raised = follow(facility, increases[i], months)
      pairs.push(Pair { raised, unchanged: follow(facility, comparisons[at], months) })
    } else {
      case = increases[i]
      left_out.push(LeftOut { case, reason: if case.is_special { :special } else { :no_match } })
    }
  }

  Study { origin: facility.origin, months, pairs, left_out }
}
