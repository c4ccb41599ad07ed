expect Axis.around([0.0, 43.0], 1.0).ticks() == [0.0, 20.0, 40.0, 60.0]
expect Axis.around([-130.0, 40.0], 1.0).ticks() == [-150.0, -100.0, -50.0, 0.0, 50.0]

test "a flat line still has a scale" { expect Axis.around([0.0, 0.0], 1.0).ticks() == [0.0, 1.0] }

test "every value is inside the box, under a handful of ticks" (values: List<i32>) {
  axis = Axis.around(values.map(value => F64(value) / 7.0), 1.0)
  expect 2 <= axis.ticks().size <= 6
  for value in values { expect 0.0 <= axis.y(F64(value) / 7.0) <= 100.0 }
}

test "larger values are drawn higher, and later months further right" {
  axis = Axis { low: 0.0, high: 40.0, step: 10.0 }
  expect axis.line([0.0, 10.0, 40.0]) == "M0,100 L50,75 L100,0"
  expect axis.area_between([0.0, 40.0], [0.0, 20.0]) == "M0,100 L100,0 L100,50 L0,100 Z"
}

expect [-1.0, 0.0, 0.5, 0.96, 2.0].map(fraction => month_at(fraction, 12)) == [1, 1, 6, 12, 12]
