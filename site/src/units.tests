// Ana pays $100, then $110 from month 6, and is gone in month 8. Ben comes on the 13th of month 10.
fn sample_unit() -> Unit {
  var unit = Unit("101", :room)
  reviews: List<Review> = [Review { month: 6, rent: 11_000 }]
  unit.let_to(Tenancy { tenant: "Ana", moved_in: 0, moved_out: 240, rent: 10_000, reviews })
  unit.let_to(Tenancy { tenant: "Ben", moved_in: 312, moved_out: 600, rent: 9_000 })
  unit
}

test "an increase is paid from the month of its review" {
  expect sample_unit().takings(5) == Takings { income: 10_000, empty_days: 0 }
  expect sample_unit().takings(6) == Takings { income: 11_000, empty_days: 0 }
  expect sample_unit().takings(7) == Takings { income: 11_000, empty_days: 0 }
}

test "an empty month earns nothing" {
  expect sample_unit().takings(each(8, 9, 20)) == Takings { income: 0, empty_days: 30 }
}

test "the next tenant pays their own rent, by the day at first" {
  expect sample_unit().takings(10) == Takings { income: 5_400, empty_days: 12 }
  expect sample_unit().takings(11) == Takings { income: 9_000, empty_days: 0 }
}

test "a tenant who leaves on getting notice never pays the increase" {
  reviews: List<Review> = [Review { month: 6, rent: 12_500 }]
  tenancy = Tenancy { tenant: "Cy", moved_in: 0, moved_out: each(150, 180), rent: 10_000, reviews }
  expect tenancy.paid_in(6) == 0 and tenancy.has_left_by(6)
}

// A day of $99.99 is $3.333, and ten days of $106.99 are $35.663.
test "a part month is its share of that month's rent, rounded down to the cent" {
  reviews: List<Review> = [Review { month: 6, rent: 10_699 }]
  tenancy = Tenancy { tenant: "Di", moved_in: 28, moved_out: 250, rent: 9_999, reviews }
  expect [0, 6, 8, 9].map(month => Int(tenancy.paid_in(month))) == [666, 10_699, 3_566, 0]
  expect tenancy.has_left_by(8) and not tenancy.has_left_by(7)
}

test "every review changes the rent, even a cut" {
  reviews = [(2, 120), (3, 80), (5, 90)].map(((month, rent)) => Review { month, rent })
  tenancy = Tenancy { tenant: "Ed", moved_in: 0, moved_out: none, rent: 100, reviews }
  expect List.filled_by(7, month => Int(tenancy.paid_in(month))) == [100, 100, 120, 80, 80, 90, 90]
  expect not tenancy.has_left_by(100_000)
}

test increase_of {
  8_900, 9_500   => 7
  10_000, 10_249 => 2
  10_000, 10_250 => 3
  10_000, 10_001 => 1
  4_000, 5_400   => 35
  1, 9_999_999   => 999_999_800
  10_000, 10_000 => none
  10_000, 9_999  => none
}
