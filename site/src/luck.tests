// Student's t, worked out from its curve, so that no test shares a constant with the code.

// Returns the area under the curve of Student's t between 0 and `limit`, but for a constant factor.
fn area_under_t(count: Int, limit: F64) -> F64 {
  width = limit / 4000.0
  heights = List.filled_by(4000, i => {
    t = (F64(i) + 0.5) * width
    (1.0 + t * t / F64(count - 1)).pow(-F64(count) / 2.0)
  })

  width * heights.sum()
}

// Returns the chance that the mean of `count` is within `errors` standard errors of the truth.
pub fn chance_within(errors: F64, count: Int) -> F64 {
  area_under_t(count, errors) / area_under_t(count, 40.0)
}

pub fn errors_for_95_percent(count: Int) -> F64 {
  var low = 0.0, high = 16.0
  for _ in 0..24 {
    middle = (low + high) / 2.0
    if chance_within(middle, count) < 0.95 { low = middle } else { high = middle }
  }

  high
}

// These are from a printed table.
expect errors_for_95_percent(20).is_near(2.093, 0.0005)
expect errors_for_95_percent(121).is_near(1.980, 0.0005)
