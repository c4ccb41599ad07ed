// Ana pays $100, then $110 from month 6, and is gone in month 8. Ben comes on the 13th of month 10.
fn sample_unit() -> Unit {
  var unit = Unit(101, :room)
  review = Review { month: 6, increase: 10 }
  unit.let_to(Tenancy { tenant: "Ana", moved_in: 0, moved_out: 8, rent: 10_000, review })
  unit.let_to(Tenancy { tenant: "Ben", moved_in: 312, moved_out: 20, rent: 9_000 })
  unit
}

test "an increase is paid from the month of its review" {
  expect sample_unit().takings(5) == Takings { income: 10_000, empty_days: 0 }
  expect sample_unit().takings(6) == Takings { income: 11_000, empty_days: 0 }
  expect sample_unit().takings(7) == Takings { income: 11_000, empty_days: 0 }
}

test "an empty month earns nothing" {
  expect sample_unit().takings(each(8, 9, 20)) == Takings { income: 0, empty_days: 30 }
}

test "the next tenant pays their own rent, by the day at first" {
  expect sample_unit().takings(10) == Takings { income: 5_400, empty_days: 12 }
  expect sample_unit().takings(11) == Takings { income: 9_000, empty_days: 0 }
}

test "a tenant who leaves on getting notice never pays the increase" {
  review = Review { month: 6, increase: 25 }
  tenancy = Tenancy { tenant: "Cy", moved_in: 0, moved_out: 6, rent: 10_000, review }
  expect tenancy.increase_in(6) == 0 and tenancy.paid_in(6) == 0
}

// 7% of $99.99 is $6.9993, and a day of it is $3.333.
test "an increase and a part month are rounded down to the cent" {
  review = Review { month: 6, increase: 7 }
  tenancy = Tenancy { tenant: "Di", moved_in: 28, moved_out: 9, rent: 9_999, review }
  expect tenancy.paid_in(0) == 666
  expect tenancy.paid_in(6) == 10_698
}
