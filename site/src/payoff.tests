import ./luck { chance_within }
import ./samples { pair_gaining, small_facility }
import ./study { Study }

fn ahead_from(gains: [Int]) -> Int? { Payoff([pair_gaining(gains)], gains.size).ahead_from() }

// Half of the pairs gain one amount, and half the other.
fn verdict_on(count: Size, one: Int, other: Int) -> Verdict {
  Payoff(List.filled_by(count, i => pair_gaining([if i % 2 == 0 { one } else { other }])), 1)
    .verdict()
}

// The three pairs gain $40, -$75 and -$50, whose standard deviation is $60.48.
test "the gain and its standard error are for the average pair" {
  pairs = Study(small_facility(), 4).pairs
  payoff = Payoff(pairs, 4)
  expect payoff.gains == [-3_000, -13_000, -18_500, -8_500]
  expect payoff.gain().is_near(-2833.33, 0.01)
  expect standard_errors(pairs, 4)[3].is_near(3492.05, 0.25)
}

type Gain = Int where -1000 <= it <= 1000
type Gains = List<(Gain, Gain, Gain)> where it.size >= 2

// This takes the variance from the gaps between pairs, in whole numbers, so it needs no mean.
fn plain_error(gains: [Int]) -> F64 {
  squares = gains.sum(one => gains.sum(other => (one - other).pow(2)))
  (F64(squares) / F64(2 * gains.size.pow(2) * (gains.size - 1))).sqrt()
}

test "each month's standard error is that of the pairs' gains so far" (gains: Gains) {
  rows = gains.map(((first, second, third)) => [Int(first), second, third])
  errors = standard_errors(rows.map(row => pair_gaining(row)), 3)
  for month in 0..3 {
    expect errors[month].is_near(plain_error(rows.map(row => row[..=month].sum())), 5e-7)
  }
}

type Extra = Int where 0 <= it <= 3000

// Of `count` pairs, one gains `count` cents and the rest nothing, so the standard error is a cent.
test "luck stays inside the margin 95 times in 100, however many pairs there are" (extra: Extra) {
  count = 20 + extra
  pairs = List.filled_by(count, i => {
    var pair = pair_gaining([0])
    if i == 0 { pair.raised.months[0].income += count }
    pair
  })

  margin = Payoff(pairs, 1).margin() else panic("that's enough pairs")
  expect chance_within(margin, count).is_near(0.95, 1e-5)
}

test "increases have paid off once they're ahead and stay ahead" {
  expect ahead_from([5, 5, 5]) == 1
  expect ahead_from([-8, 5, 5]) == 3
  expect ahead_from([5, -9, 2, 3]) == 4
  expect ahead_from([5, 5, -11]) is none
}

test "breaking even isn't being ahead" {
  expect ahead_from([-5, 5, 5]) == 3
  expect ahead_from([-5, 5]) is none
}

// Twenty pairs that are 100 either side of their mean have a margin of 48.02.
test "a verdict needs a gain that's larger than its margin" {
  expect verdict_on(20, 149, -51) == :paid(1)
  expect verdict_on(20, 148, -52) == :unclear
  expect verdict_on(20, -148, 52) == :unclear
  expect verdict_on(20, -149, 51) == :lost
  expect verdict_on(20, 0, 0) == :unclear
}

test "a gain that only equals its margin, or whose margin isn't a number, is too close to call" {
  var payoff = Payoff(List.filled(20, pair_gaining([each(50, -50)])), 1)
  payoff.margins = [each(50.0, F64.nan())]
  expect payoff.verdict() == :unclear
}

test "a verdict needs enough pairs" {
  expect verdict_on(each(0, 1, 19), 50, 50) == :too_few
  expect Payoff([], 6).gain() == 0.0
}

// The average pair's running gain is 50, 100 and then 150 cents.
fn clear_from(margins: [F64]) -> Int? {
  var payoff = Payoff(List.filled(20, pair_gaining([50, 50, 50])), 3)
  payoff.margins = margins
  payoff.clear_from()
}

test "a gain is clear once it's above each month's own margin, and stays there" {
  expect clear_from([40.0, 90.0, 140.0]) == 1
  expect clear_from([60.0, 90.0, 140.0]) == 2
  expect clear_from([40.0, 110.0, 140.0]) == 3
  expect clear_from([40.0, 90.0, 160.0]) is none
}

test "a fraction of a cent above the margin is clear, and equal to it isn't" {
  expect clear_from([49.999, 99.999, 149.999]) == 1
  expect clear_from([40.0, each(100.0, F64.nan()), 140.0]) == 3
  expect clear_from([40.0, 90.0, 150.0]) is none
}
