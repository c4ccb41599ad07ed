// The geometry of a line chart, in a box that's 100 wide and 100 high.

// A vertical scale, whose ends and ticks are round numbers.
pub data Axis { low: F64, high: F64, step: F64 }

// It has about `steps` steps, and `least_step` keeps the ticks from being finer than their labels.
pub fn Axis.around(values: [F64], least_step: F64, steps: F64 = 4.0) -> Axis {
  var least = values.first() else 0.0, most = least
  for value in values { (least, most) = (min(least, value), max(most, value)) }
  step = round_step(max((most - least) / steps, least_step))
  low = (least / step).floor() * step
  Axis { low, high: max((most / step).ceil() * step, low + step), step }
}

// Rounds up to 1, 2 or 5 times a power of ten.
fn round_step(rough: F64) -> F64 {
  power = F64(10).pow(rough.log10().floor())
  power * ([1.0, 2.0, 5.0].first_where(factor => factor * power >= rough) else 10.0)
}

pub fn Axis.ticks(self) -> List<F64> {
  steps = ((@high - @low) / @step).round().to_int_clamped(0)
  List.filled_by(steps + 1, i => @low + @step * F64(i))
}

pub fn Axis.y(self, value: F64) -> F64 { (100.0 * (@high - value) / (@high - @low)).round_to(2) }

pub fn x_of(month: Int, months: Int) -> F64 { (100.0 * F64(month) / F64(months)).round_to(2) }

// Returns the month whose end is nearest to this fraction of the way across.
pub fn month_at(fraction: F64, months: Int) -> Int {
  (fraction * F64(months)).round().to_int_clamped(1, months)
}

// A series has a value for the review, and then one for the end of each month.
fn Axis.points(self, series: [F64]) -> List<Text> {
  List.filled_by(series.size, month => "{x_of(month, series.size - 1)},{@y(series[month])}")
}

pub fn Axis.line(self, series: [F64]) -> Text { "M{@points(series).join(" L")}" }

pub fn Axis.area_between(self, one: [F64], other: [F64]) -> Text {
  "{@line(one)} L{@points(other).reversed().join(" L")} Z"
}
