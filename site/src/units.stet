// A storage unit, the tenancies that it has had, and what it earned in any month.
import ./calendar { Day, Month, days_in_month }

pub const least_increase = 1

// The largest size that can be selected. An owner's increases can go beyond it, and invented ones
// don't.
pub const top_of_scale = 30

pub type Cents = Int where it >= 0
pub type Rent = Int where it > 0

// An increase can be of any size, but it's selected as a Percent.
pub type Increase = Int where it >= least_increase
pub type Percent = Int where least_increase <= it <= top_of_scale

pub table UnitType | label: Str | nickname: Str {
  locker           | "5×5"      | "Locker"
  closet           | "5×10"     | "Closet"
  room             | "10×10"    | "Room"
  studio           | "10×15"    | "Studio"
  garage           | "10×20"    | "Garage"
}

// The owner looked at a tenancy's rent, and `rent` is what it was from `month` on, changed or not.
pub data Review { month: Month, rent: Rent }

// A rise is measured to the nearest percent, with halves going up, but is never less than 1.
pub spec fn is_size_of(increase: Increase?, before: Int, after: Int) -> Bool {
  percent = increase else return after <= before
  after > before
    and 200 * (after - before) < (2 * percent + 1) * before
    and (percent == 1 or 200 * (after - before) >= (2 * percent - 1) * before)
}

// Returns the size of an increase, or none if the rent didn't rise.
pub fn increase_of(before: Rent, after: Rent) -> Increase? {
  // Just one size fits, and this is it.
  claim every size: Increase? { is_size_of(size, before, after) == (size == result) }

  if after <= before { return none }
  max((200 * (after - before) + before) / (2 * before), least_increase)
}

// `moved_out` is the first day without the tenant, or none if they're still there. `rent` is as at
// the move-in. The owner marks a tenancy as special if it's on terms that few would give up.
pub data Tenancy {
  tenant: Text,
  moved_in: Day,
  moved_out: Day?,
  rent: Rent,
  reviews: List<Review> = [],
  is_special: Bool = false,
} where is_after(moved_out, moved_in) and are_in_order(reviews, moved_in, moved_out)

fn is_after(moved_out: Day?, day: Int) -> Bool {
  end = moved_out else return true
  day < end
}

// A review finds the tenant in the unit, though they may leave on getting a month's notice of it.
fn are_in_order(reviews: [Review], moved_in: Day, moved_out: Day?) -> Bool {
  var previous = moved_in
  for review in reviews {
    start = review.month * days_in_month
    if start <= previous or not is_after(moved_out, start - days_in_month - 1) { return false }
    previous = start
  }

  true
}

// A tenant has the day that they move in, and not the day that they move out.
spec fn Tenancy.has_day(self, day: Int) -> Bool {
  @moved_in <= day and if @moved_out is some(end) { day < end } else { true }
}

pub fn Tenancy.days_in(self, month: Month) -> Int {
  claim 0 <= result <= days_in_month

  // They're the days of the month that the tenant has, which run on from the first of them.
  spec first = max(@moved_in - month * 30, 0)
  claim every day in 0..30 {
    @has_day(month * 30 + day) == (first <= day < first + result)
  }

  claim result == 0 or first + result <= 30

  (start, end) = (month * days_in_month, (month + 1) * days_in_month)
  max(min(@moved_out else end, end) - max(@moved_in, start), 0)
}

// A tenant counts as gone from the month of their move-out.
pub fn Tenancy.has_left_by(self, month: Month) -> Bool {
  claim result == (@moved_out is some(day) and day / 30 <= month)

  not is_after(@moved_out, (month + 1) * days_in_month - 1)
}

fn Tenancy.rent_in(self, month: Month) -> Rent {
  // It's the rent that they moved in at until a review begins, and then that of the latest one.
  claim if @reviews.all(review => review.month > month) { result == @rent }
  claim every i, review in @reviews {
    if review.month <= month and @reviews[i + 1..].all(later => later.month > month) {
      result == review.rent
    }
  }

  latest = @reviews.find_last_where(review => review.month <= month) else return @rent
  @reviews[latest].rent
}

pub fn Tenancy.paid_in(self, month: Month) -> Cents {
  // Nobody pays for a month when they weren't there.
  claim if @days_in(month) == 0 { result == 0 }

  // Nobody pays more than the rent that they came at, or less for a whole month, until a review has
  // changed it that way.
  claim if result > @rent {
    @reviews.any(review => review.month <= month and review.rent > @rent)
  }

  claim if result < @rent and @days_in(month) == 30 {
    @reviews.any(review => review.month <= month and review.rent < @rent)
  }

  // A whole month costs that month's rent, and a part month its share, rounded down to the cent.
  claim result == @rent_in(month) * @days_in(month) / 30

  days = @days_in(month)
  if days == 0 { 0 } else { @rent_in(month) * days / days_in_month }
}

pub type Unit {
  pub readonly label: Text,
  pub readonly unit_type: UnitType,
  pub readonly tenancies: List<Tenancy> = [],
}
  // A unit is never let to two tenants at once.
  claim every i, later in @tenancies {
    every j in 0..i {
      @tenancies[j].moved_out is some(day) and day <= later.moved_in
    }
  }

pub fn Unit.new(label: Str, unit_type: UnitType) -> Unit { Unit { label, unit_type } }

// Returns the first day on which a new tenant could move in, or none if the last one is still
// there.
pub fn Unit.free_from(self) -> Day? {
  last = @tenancies.last() else return 0
  last.moved_out
}

pub fn Unit.let_to(edit self, take tenancy: Tenancy) {
  require @free_from() is some(day) and tenancy.moved_in >= day
  claim @tenancies == old @tenancies + [tenancy]

  @tenancies.push(tenancy)
}

pub data Takings { income: Cents, empty_days: Int }

pub fn Unit.takings(self, month: Month) -> Takings {
  // Income belongs to the unit, so it counts whoever is in it, and is nothing while it's empty.
  claim result.income == @tenancies.sum(tenancy => tenancy.paid_in(month))
  claim result.empty_days == days_in_month - @tenancies.sum(tenancy => tenancy.days_in(month))
  claim 0 <= result.empty_days <= days_in_month
  claim if result.empty_days == days_in_month { result.income == 0 }

  // No tenant's payment goes missing, whether they're the first or a later one.
  claim every tenancy in @tenancies { result.income >= tenancy.paid_in(month) }

  (first, end) = @tenancies_in(month)
  var income = 0, days_let = 0
  for at in first..end {
    invariant income == @tenancies[..at].sum(tenancy => tenancy.paid_in(month))
    invariant days_let == @tenancies[..at].sum(tenancy => tenancy.days_in(month))

    // The days so far were all before the next tenant came.
    invariant days_let <= days_in_month
    invariant at == end or days_let <= max(@tenancies[at].moved_in - month * days_in_month, 0)

    income += @tenancies[at].paid_in(month)
    days_let += @tenancies[at].days_in(month)
  }

  Takings { income, empty_days: days_in_month - days_let }
}

// Returns where a month's tenancies begin and end. An owner's unit may have had thousands, so the
// others aren't visited.
fn Unit.tenancies_in(self, month: Month) -> (Size, Size) {
  claim result.0 <= result.1 <= @tenancies.size
  claim every at, tenancy in @tenancies { result.0 <= at < result.1 or tenancy.days_in(month) == 0 }

  start = month * days_in_month
  prove every i, later in @tenancies {
    every j in 0..i { @tenancies[j].moved_in < later.moved_in }
  }

  prove @tenancies.is_partitioned(tenancy => not is_after(tenancy.moved_out, start))
  prove @tenancies.is_partitioned(tenancy => tenancy.moved_in < start + days_in_month)
  first = @tenancies.partition_point(tenancy => not is_after(tenancy.moved_out, start))
  end = @tenancies.partition_point(tenancy => tenancy.moved_in < start + days_in_month)
  prove first == 0 or @tenancies[first - 1].moved_in < start
  prove end == @tenancies.size or @tenancies[end].moved_in >= start + days_in_month
  prove if first > end { @tenancies[end].moved_in <= @tenancies[first - 1].moved_in }
  (first, end)
}
