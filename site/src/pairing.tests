// A plain pairing of a facility's records, written from the words of README.md. It calls none of
// the study's code, and mustn't, or one slip would change both.
import ./facility { Facility }
import ./matching { Case }
import ./units { Increase }

pub data Pairing {
  pairs: List<(Case, Case)> = [],
  no_match: List<Case> = [],
  too_recent: List<Case> = [],
  not_first: List<Case> = [],
  special: List<Case> = [],
}

// From January to December.
const seasons = "WWPPPSSSFFFW"

pub fn size_of(before: Int, after: Int) -> Increase? {
  if after <= before { return none }
  (whole, rest) = (100 * (after - before) / before, 100 * (after - before) % before)
  if whole == 0 or 2 * rest >= before { whole + 1 } else { whole }
}

// Lists every review but the cuts, in order of unit number, and then of date.
fn reviews(facility: Facility) -> List<Case> {
  var found = List<Case>()
  for unit_at, unit in facility.units {
    for tenancy_at, tenancy in unit.tenancies {
      var rent = tenancy.rent
      for review_at, review in tenancy.reviews {
        if review.rent >= rent {
          found.push(Case {
            unit: unit_at,
            tenancy: tenancy_at,
            review: review_at,
            unit_type: unit.unit_type,
            start: review.month,
            // Only whole months count, so the first one does if they came on its first day.
            stay: review.month - tenancy.moved_in.ceil_div(30),
            rent,
            increase: size_of(rent, review.rent),
            is_special: tenancy.is_special,
          })
        }

        rent = review.rent
      }
    }
  }

  found.sorted_by(case => {
    label = facility.units[case.unit].label
    (label.char_count(), label[..], case.tenancy, case.review)
  })
}

fn gaps(one: Case, other: Case) -> (Int, Int, Int) {
  ((one.stay - other.stay).abs(), (one.rent - other.rent).abs(), (one.start - other.start).abs())
}

pub fn pair_plainly(facility: Facility, months: Int) -> Pairing {
  all = reviews(facility)
  last_start = facility.records_end - months

  // These are the comparisons that are still free, by unit type and season.
  var shelves = Map<(Int, u8), List<Case>>()
  for case in all.filter(case => case.increase is none and case.start <= last_start) {
    if case.review > 0 or case.is_special { continue }
    shelves.get_or_insert((Int(case.unit_type), seasons[case.start % 12]), []).push(case)
  }

  var pairing = Pairing {}
  for raised in all.filter(case => case.increase is not none) {
    if raised.review > 0 {
      pairing.not_first.push(raised)
      continue
    }

    if raised.start > last_start {
      pairing.too_recent.push(raised)
      continue
    }

    if raised.is_special {
      pairing.special.push(raised)
      continue
    }

    edit free = shelves.get_or_insert((Int(raised.unit_type), seasons[raised.start % 12]), [])
    suitable = free.filter(case => {
      case.unit != raised.unit
        and (case.stay - raised.stay) is -2..=2
        and (facility.origin == :invented or (case.start - raised.start) is -2..=2)
        and (facility.origin == :invented
          or (case.rent - raised.rent).abs() <= raised.rent * 3 / 100)
    })

    if suitable.min_by(case => gaps(case, raised)) is some(nearest) {
      pairing.pairs.push((raised, nearest))
      free.retain(case => case != nearest)
    } else {
      pairing.no_match.push(raised)
    }
  }

  pairing
}
