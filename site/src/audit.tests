// A slow, plain reckoning of what the page should show. It takes nothing from the study, but pairs
// the facility's records for itself and goes through them one day at a time.
import ./facility { Facility }
import ./invent { Market, invent }
import ./luck { errors_for_95_percent }
import ./matching { Case }
import ./pairing { pair_plainly, size_of }
import ./units { UnitType }

// Money is in dollars.
pub data Account {
  moved_out: F64 = 0.0,
  empty_weeks: F64 = 0.0,
  empty_cost: F64 = 0.0,
  income: F64 = 0.0,
}

// The accounts and the margin of error are for the average pair.
pub data Audit { pairs: Int, raised: Account, unchanged: Account, margin: F64, clear_from: Int? }

pub fn Audit.gain(self) -> F64 { @raised.income - @unchanged.income }

pub fn account(facility: Facility, cases: [Case], months: Int) -> Account {
  var total = Account {}
  share = 1.0 / F64(cases.size)
  for case in cases {
    tenancies = facility.units[case.unit].tenancies
    end = (case.start + months) * 30
    if (tenancies[case.tenancy].moved_out else end) < end { total.moved_out += share }
    for day in case.start * 30..end {
      at = tenancies.find_where(held => held.moved_in <= day < (held.moved_out else end)) else {
        total.empty_weeks += share / 7.0
        total.empty_cost += share * F64(case.rent) / 3000.0
        continue
      }

      var rent = tenancies[at].rent
      for review in tenancies[at].reviews {
        if day >= review.month * 30 { rent = review.rent }
      }

      total.income += share * F64(rent) / 3000.0
    }
  }

  total
}

fn margin(facility: Facility, pairs: [(Case, Case)], months: Int) -> F64 {
  if pairs.size < 2 { return 0.0 }
  gains = pairs.map(((raised, unchanged)) => {
    account(facility, [raised], months).income - account(facility, [unchanged], months).income
  })

  count = F64(pairs.size)
  variance = (gains.sum(gain => gain * gain) - gains.sum().powi(2) / count) / (count - 1.0)
  errors_for_95_percent(pairs.size) * (variance / count).sqrt()
}

// This goes back from the last month, for as long as the gain is above its margin.
fn clear_from(facility: Facility, pairs: [(Case, Case)], months: Int) -> Int? {
  if pairs.size < 20 { return none }
  var earliest: Int? = none
  for month in reverse 1..=months {
    raised = account(facility, pairs.map(pair => pair.0), month)
    unchanged = account(facility, pairs.map(pair => pair.1), month)
    if raised.income - unchanged.income <= margin(facility, pairs, month) { break }
    earliest = month
  }

  earliest
}

// The defaults are those that the page opens with. `through` stops short of the last month.
pub fn audit(
  seed: Int = 10,
  market: Market = :steady,
  months: Size = 12,
  unit_type: UnitType? = none,
  low: Int = 1,
  high: Int = 30,
  through: Int? = none,
) -> Audit {
  facility = invent(seed, market)
  pairs = pair_plainly(facility, months).pairs.filter(((case, _)) => {
    (unit_type else case.unit_type) == case.unit_type and low <= (case.increase else 0) <= high
  })

  Audit {
    pairs: pairs.size,
    raised: account(facility, pairs.map(pair => pair.0), through else months),
    unchanged: account(facility, pairs.map(pair => pair.1), through else months),
    margin: margin(facility, pairs, through else months),
    clear_from: clear_from(facility, pairs, through else months),
  }
}

pub fn money(dollars: F64) -> Text { "${dollars.abs().round().to_int_clamped().with_commas()}" }

// Counts increases straight from the records, whether or not they were paired.
pub fn increases(unit_type: UnitType?, low: Int, high: Int, from_month: Int = 0) -> Int {
  units =
    invent(10, :steady).units.filter(unit => (unit_type else unit.unit_type) == unit.unit_type)
  units.flat_map(unit => unit.tenancies).count(tenancy => {
    review = tenancy.reviews.first() else return false
    review.month >= from_month and low <= (size_of(tenancy.rent, review.rent) else 0) <= high
  })
}
