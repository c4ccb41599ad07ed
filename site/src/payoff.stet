// Whether some increases paid, how soon, and how much of that could be luck.
import ./study { Pair }
import ./totals { Totals, add_up, income_in, running_totals }

// With fewer pairs than this, even the margin of error can't be trusted.
pub const fewest_pairs = 20

// Increases that paid have a payback month, which counts from 1.
pub type Verdict = paid(payback: Int) | lost | unclear | too_few

pub table Verdict.name(self) -> Literal {
  :paid(_) => "paid"
  :lost    => "lost"
  :unclear => "unclear"
  :too_few => "too_few"
}

// Each list has an item for the end of each month. `gains` is how far the raised side's income is
// ahead, over all the pairs, and `margins` is how far that could be out for the average pair.
pub type Payoff {
  pub readonly pairs: Size,
  pub readonly raised: List<Totals>,
  pub readonly unchanged: List<Totals>,
  pub readonly gains: List<Int>,
  pub readonly margins: List<F64>?,
}
  claim @gains.size > 0 and @raised.size == @gains.size and @unchanged.size == @gains.size
  claim if @margins is some(margins) { margins.size == @gains.size and none_is_negative(margins) }
  // Too few pairs have no margin, so nothing can show one.
  claim (@margins is none) == (@pairs < 20)
  claim every month, gain in @gains { gain == @raised[month].income - @unchanged[month].income }

spec fn none_is_negative(margins: [F64]) -> Bool {
  every margin in margins { not (margin < 0.0) }
}

pub spec fn Payoff.is_of(self, pairs: [Pair]) -> Bool {
  @pairs == pairs.size and add_up(@raised, pairs, :raised) and add_up(@unchanged, pairs, :unchanged)
}

pub fn Payoff.new(pairs: [Pair], months: Size) -> Payoff {
  require months > 0
  claim result.months() == months and result.is_of(pairs)

  // Each month adds all that the raised units earned, less all that their comparisons did.
  claim every month, gain in result.gains {
    before = if month == 0 { 0 } else { result.gains[month - 1] }
    gain == before + income_in(pairs, :raised, month) - income_in(pairs, :unchanged, month)
  }

  raised = running_totals(pairs, :raised, months)
  unchanged = running_totals(pairs, :unchanged, months)
  gains = List.filled_by(months, month => raised[month].income - unchanged[month].income)
  Payoff { pairs: pairs.size, raised, unchanged, gains, margins: margins_of(pairs, months) }
}

// These are 95% margins of error.
fn margins_of(pairs: [Pair], months: Size) -> List<F64>? {
  claim (result is none) == (pairs.size < fewest_pairs)
  claim if result is some(margins) { margins.size == months and none_is_negative(margins) }

  if pairs.size < fewest_pairs { return none }
  multiplier = students_t(pairs.size)
  standard_errors(pairs, months).map(error => multiplier * error)
}

// Returns how many standard errors make a 95% margin. That's 1.96 for very many pairs and more for
// fewer, by a series (Abramowitz and Stegun, 26.7.5) that's good to four places from 20 pairs up.
fn students_t(pairs: Size) -> F64 {
  proved require pairs >= fewest_pairs
  claim result > 0.0

  freedom = F64(pairs - 1)
  1.959964 + 2.372271 / freedom + 2.822499 / freedom.powi(2) + 2.555850 / freedom.powi(3)
}

// Returns the standard error of the average gain by each month, from how much the pairs' gains
// differ.
fn standard_errors(pairs: [Pair], months: Size) -> List<F64> {
  proved require pairs.size >= 2
  claim result.size == months and none_is_negative(result)

  count = F64(pairs.size)
  var gains = List.filled(pairs.size, 0.0), errors = List<F64>()
  for month in 0..months {
    for i, pair in pairs {
      gains[i] += F64(pair.raised.months[month].income) - F64(pair.unchanged.months[month].income)
    }

    mean = gains.sum() / count
    variance = gains.sum(gain => (gain - mean) * (gain - mean)) / (count - 1.0)
    errors.push((variance / count).sqrt())
  }

  errors
}

pub fn Payoff.months(self) -> Size { @gains.size }

pub fn Payoff.last(self) -> Int { @months() - 1 }

// Turns a total into the figure for the average pair.
pub fn Payoff.per_pair(self, total: Int) -> F64 {
  claim if total >= 0 { result >= 0.0 }
  claim if total <= 0 { result <= 0.0 }

  if @pairs == 0 { 0.0 } else { F64(total) / F64(@pairs) }
}

pub fn Payoff.gain(self) -> F64 { @per_pair(@gains[@last()]) }

pub fn Payoff.margin(self) -> F64? { @margins.map(margins => margins[@last()]) }

// Returns the month, counting from 1, since which the raised side has been ahead without a break.
fn Payoff.ahead_from(self) -> Int? {
  claim (result is none) == (@gains[@last()] <= 0)
  claim if result is some(month) {
    1 <= month <= @months()
      and (month == 1 or @gains[month - 2] <= 0)
      and every later in month - 1..@months() { @gains[later] > 0 }
  }

  last_behind = @gains.find_last_where(gain => gain <= 0) else return 1
  if last_behind == @last() { none } else { last_behind + 2 }
}

pub fn Payoff.verdict(self) -> Verdict {
  // Nobody is told that increases paid when they brought in less, or the other way round.
  claim if result is :paid(_) { @raised[@last()].income > @unchanged[@last()].income }
  claim if result == :lost { @raised[@last()].income < @unchanged[@last()].income }

  // With 20 pairs, there's a verdict just when the average gain is outside its margin.
  spec ahead_by = @gains[@gains.size - 1]
  spec is_clear =
    @margins is some(margins) and (F64(ahead_by) / F64(@pairs)).abs() > margins[@gains.size - 1]
  claim (result == :too_few) == (@pairs < 20)
  claim (result is :paid(_)) == (is_clear and ahead_by > 0)
  claim (result == :lost) == (is_clear and ahead_by < 0)
  claim if result is :paid(payback) { @ahead_from() == payback }

  margin = @margin() else return :too_few
  is_outside_margin = @gain().abs() > margin
  if @gains[@last()] == 0 or not is_outside_margin { return :unclear }
  if @ahead_from() is some(month) { :paid(month) } else { :lost }
}

// The month counts from 1, and neither figure is rounded.
spec fn Payoff.is_above_margin(self, month: Int) -> Bool {
  @margins is some(margins) and F64(@gains[month - 1]) / F64(@pairs) > margins[month - 1]
}

// Returns the month, counting from 1, since which the gain has been above its margin without a
// break.
pub fn Payoff.clear_from(self) -> Int? {
  claim (result is not none) == (@verdict() is :paid(_))
  claim if result is some(month) {
    1 <= month <= @months()
      and (month == 1 or not @is_above_margin(month - 1))
      and every later in month..=@months() { @is_above_margin(later) }
  }

  // Nobody is told that a gain was sure before the money had come back.
  claim if result is some(month) { @ahead_from() is some(payback) and payback <= month }

  margins = try @margins
  var from: Int? = none
  for month, gain in @gains {
    spec start = from else (month + 1)

    invariant start == 1 or not @is_above_margin(start - 1)

    from = if @per_pair(gain) > margins[month] { from else (month + 1) } else { none }
  }

  from
}
