// A storage unit, the tenancies that it has had, and what it earned in any month.
import ./calendar { Day, Month, days_in_month }

pub const least_increase = 1
pub const most_increase = 30

pub type Cents = Int where it >= 0
pub type Percent = Int where least_increase <= it <= most_increase

pub table UnitType | label: Str | nickname: Str {
  locker           | "5×5"      | "Locker"
  closet           | "5×10"     | "Closet"
  room             | "10×10"    | "Room"
  studio           | "10×15"    | "Studio"
  garage           | "10×20"    | "Garage"
}

// The owner looks at a tenancy's rent just once, and either raises it from `month` on or leaves it
// alone for good.
pub data Review { month: Month, increase: Percent? }

// A tenant may move in on any day, and leaves as a month ends. `moved_out` is the first month
// without them.
pub data Tenancy {
  tenant: Text,
  moved_in: Day,
  moved_out: Month,
  rent: Cents,
  review: Review? = none,
} where moved_in < moved_out * days_in_month and finds_tenant(review, moved_in, moved_out)

// A review finds the tenant in the unit, though they may leave before it takes effect.
fn finds_tenant(review: Review?, moved_in: Day, moved_out: Month) -> Bool {
  held = review else return true
  moved_in < held.month * days_in_month and held.month <= moved_out
}

pub fn Tenancy.days_in(self, month: Month) -> Int {
  claim 0 <= result <= days_in_month
  claim (result > 0) == (@moved_in / days_in_month <= month < @moved_out)
  claim (result == days_in_month) == (@moved_in <= month * days_in_month and month < @moved_out)

  // The first month runs from the day that they move in to the 30th.
  claim if month == @moved_in / 30 { result == 30 - @moved_in % 30 }

  if month >= @moved_out { return 0 }
  ((month + 1) * days_in_month - @moved_in).clamp(0, days_in_month)
}

// Returns how much of this month's payment is due to an increase.
fn Tenancy.increase_in(self, month: Month) -> Cents {
  review = @review else return 0
  percent = review.increase else return 0
  if review.month <= month < @moved_out { @rent * percent / 100 } else { 0 }
}

// The percentage by which the rent has gone up by this month, which is 0 if it hasn't.
spec fn Tenancy.raised_by(self, month: Month) -> Int {
  if @review is some(review) and review.month <= month { review.increase else 0 } else { 0 }
}

// The first month is charged by the day.
pub fn Tenancy.paid_in(self, month: Month) -> Cents {
  // Nobody pays for a month when they weren't there, or pays less than their rent for a whole one.
  claim if @days_in(month) == 0 { result == 0 }
  claim if @days_in(month) == days_in_month { result >= @rent }

  // Only a tenant who got an increase ever pays more, and only once it has begun.
  claim if result > @rent {
    @review is some(review) and review.increase is not none and review.month <= month
  }

  // A whole month costs the rent with any increase, and a part month costs its share of the rent.
  // Both are rounded down to the cent.
  claim if @days_in(month) == 30 { result == @rent * (100 + @raised_by(month)) / 100 }
  claim if @days_in(month) < 30 { result == @rent * @days_in(month) / 30 }

  if @days_in(month) == 0 { return 0 }
  @rent * @days_in(month) / days_in_month + @increase_in(month)
}

pub type Unit {
  pub readonly number: Int,
  pub readonly unit_type: UnitType,
  pub readonly tenancies: List<Tenancy> = [],
}
  // A unit is never let to two tenants at once.
  claim every i in 1..@tenancies.size {
    @tenancies[i - 1].moved_out * days_in_month <= @tenancies[i].moved_in
  }

pub fn Unit.new(number: Int, unit_type: UnitType) -> Unit { Unit { number, unit_type } }

// Returns the first day on which a new tenant could move in.
pub fn Unit.free_from(self) -> Day {
  last = @tenancies.last() else return 0
  last.moved_out * days_in_month
}

pub fn Unit.let_to(edit self, take tenancy: Tenancy) {
  require tenancy.moved_in >= @free_from()
  claim @tenancies == old @tenancies + [tenancy]

  @tenancies.push(tenancy)
}

pub data Takings { income: Cents, empty_days: Int }

pub fn Unit.takings(self, month: Month) -> Takings {
  // Income belongs to the unit, so it counts whoever is in it, and is nothing while it's empty.
  claim result.income == @tenancies.sum(tenancy => tenancy.paid_in(month))
  claim result.empty_days == days_in_month - @tenancies.sum(tenancy => tenancy.days_in(month))
  claim 0 <= result.empty_days <= days_in_month
  claim if result.empty_days == days_in_month { result.income == 0 }

  // No tenant's payment goes missing, whether they're the first or a later one.
  claim every tenancy in @tenancies { result.income >= tenancy.paid_in(month) }

  var income = 0, days_let = 0
  for tenancy in @tenancies {
    income += tenancy.paid_in(month)
    days_let += tenancy.days_in(month)
  }

  Takings { income, empty_days: days_in_month - days_let }
}
