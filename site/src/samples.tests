// A facility that's small enough to work out by hand. Its records end after month 23.
//
//   Unit  Type    Tenant  Rent  Review           What happened
//   1     room    Ana     $100  month 12, +10%   Stayed
//   2     room    Bea     $100  month 12         Stayed
//   3     room    Cal     $100  month 18, +20%   Gone in month 19. Dee came halfway through 20, at $90
//   4     room    Eli     $110  month 18         Gone in month 21, and nobody came
//   5     locker  Fay     $50   month 12, +4%    Gone in month 12. Gus came in month 13, at $50
//   6     locker  Hal     $50   month 13         Stayed
//   7     garage  Ivy     $200  month 12, +10%   Stayed, and has nobody to be compared with
//   8     room    Jon     $100  month 22, +15%   Stayed, and can be followed for only two months
import ./calendar { Day, Month }
import ./facility { Facility }
import ./matching { Case }
import ./origin { Origin }
import ./study { Outcome, Pair, Side }
import ./units { Increase, Percent, Review, Tenancy, Unit, UnitType }

// A review, as its month and its increase.
type Decided = (Month, Increase?)

fn tenancy(
  tenant: Str,
  dollars: Size,
  from: Day = 0,
  to: Month = 99,
  review: Decided? = none,
) -> Tenancy {
  var reviews = List<Review>()
  if review is some((month, increase)) {
    reviews.push(Review { month, rent: dollars * (100 + (increase else 0)) })
  }

  Tenancy { tenant, moved_in: from, moved_out: to * 30, rent: dollars * 100, reviews }
}

fn review(month: Month, increase: Increase?) -> Decided { (month, increase) }

fn unit(number: Int, unit_type: UnitType, tenancies: [Tenancy]) -> Unit {
  var made = Unit("{number}", unit_type)
  for next in tenancies { made.let_to(next) }
  made
}

pub fn small_facility() -> Facility {
  units: List<Unit> = [
    unit(1, :room, [tenancy("Ana", 100, review: review(12, 10))]),
    unit(2, :room, [tenancy("Bea", 100, review: review(12, none))]),
    unit(3, :room, [
      tenancy("Cal", 100, to: 19, review: review(18, 20)),
      tenancy("Dee", 90, from: 615),
    ]),
    unit(4, :room, [tenancy("Eli", 110, to: 21, review: review(18, none))]),
    unit(5, :locker, [
      tenancy("Fay", 50, to: 12, review: review(12, 4)),
      tenancy("Gus", 50, from: 390),
    ]),
    unit(6, :locker, [tenancy("Hal", 50, review: review(13, none))]),
    unit(7, :garage, [tenancy("Ivy", 200, review: review(12, 10))]),
    unit(8, :room, [tenancy("Jon", 100, review: review(22, 15))]),
  ]
  Facility { name: "Small Storage", origin: :invented, units, records_end: 24 }
}

// The same facility, but each tenancy that `is_marked` picks is on special terms.
pub fn with_marks(facility: Facility, is_marked: fn(Tenancy) -> Bool) -> Facility {
  units = facility.units.map(plain => {
    var marked = Unit(plain.label, plain.unit_type)
    for held in plain.tenancies {
      marked.let_to(Tenancy { ..held, is_special: is_marked(held) })
    }

    marked
  })

  Facility { ..facility, units }
}

// Both tenants are reviewed in month 12, and the first gets an increase.
pub fn two_rooms(first_moved_in: Day, second_moved_in: Day) -> Facility {
  units: List<Unit> = [
    unit(1, :room, [tenancy("Ana", 100, from: first_moved_in, review: review(12, 10))]),
    unit(2, :room, [tenancy("Bea", 100, from: second_moved_in, review: review(12, none))]),
  ]
  Facility { name: "Two Rooms", origin: :invented, units, records_end: 24 }
}

// With so few values, things that are generated often come out alike.
pub type Few = Int where 0 <= it <= 3

// The makings of a generated facility.
pub type Decision = no_review | unchanged | raised(Percent)

pub data Stay {
  wait: Few,
  before: Few,
  after: Few,
  price: Few,
  decision: Decision,
  later: List<Few>,
  terms: Few,
}

pub data Sketch { origin: Origin, units: List<(Bool, List<Stay>)> }

pub fn sketched_facility(sketch: Sketch) -> Facility {
  var units = List<Unit>()
  for (is_room, stays) in sketch.units {
    var made = Unit("{units.size + 1}", if is_room { :room } else { :locker })
    for stay in stays {
      from = (made.free_from() else panic("they all leave")) + [0, 1, 29, 75][stay.wait]
      month = from / 30 + 1 + stay.before
      held: Decided? = match stay.decision {
        :no_review => none
        :unchanged => review(month, none)
        :raised(percent) => review(month, percent)
      }

      var next = tenancy("Ana", 99 + stay.price, from: from, to: month + stay.after, review: held)
      next.is_special = stay.terms == 3
      for i, price in stay.later {
        if i == stay.after { break }
        next.reviews.push(Review { month: month + 1 + i, rent: (99 + price) * 100 })
      }

      made.let_to(next)
    }

    units.push(made)
  }

  Facility { name: "Sketched Storage", origin: sketch.origin, units, records_end: 30 }
}

fn side_earning(incomes: [Int]) -> Side {
  case = Case { unit: 0, tenancy: 0, unit_type: :room, start: 12, stay: 12, rent: 100, increase: 5 }
  months = incomes.map(income => Outcome { income, empty_days: 0, has_left: false })
  Side { case, months }
}

// In each month, the raised side earns this much more than the other.
pub fn pair_gaining(gains: [Int]) -> Pair {
  Pair {
    raised: side_earning(gains.map(gain => 1000 + gain)),
    unchanged: side_earning(gains.map(_ => 1000)),
  }
}
