// Splits the gain into the extra rent and the extra vacancy that it's weighed against.
import ./figures { whole_dollars }
import ./payoff { Payoff }

// Both amounts are whole dollars for the average pair, and either may be negative.
pub data Weighing { extra_rent: Int, extra_vacancy: Int, has_verdict: Bool }

pub fn weigh(payoff: Payoff) -> Weighing {
  // Rounding never leaves the two pans disagreeing with the answer beside them.
  claim result.extra_rent - result.extra_vacancy == whole_dollars(payoff.gain())

  // The scales never tip without a verdict, and never against one.
  claim match payoff.verdict() {
    :paid(_) => result.lean() >= 0.0
    :lost => result.lean() <= 0.0
    :unclear | :too_few => result.lean() == 0.0
  }

  // With a verdict they do tip, unless the two amounts are the same to the dollar.
  claim if payoff.verdict() is :paid(_) | :lost and result.extra_rent != result.extra_vacancy {
    result.lean() != 0.0
  }

  last = payoff.last()
  extra_cost = payoff.raised[last].empty_cost - payoff.unchanged[last].empty_cost
  extra_vacancy = whole_dollars(payoff.per_pair(extra_cost))
  has_verdict = payoff.verdict() is :paid(_) | :lost
  Weighing { extra_rent: whole_dollars(payoff.gain()) + extra_vacancy, extra_vacancy, has_verdict }
}

// Returns 1 if all the weight is on the side of the rent, and -1 if it's all on the other.
// Scales that tip are read as a verdict, so without one they're level.
pub fn Weighing.lean(self) -> F64 {
  claim if @has_verdict and @extra_rent > @extra_vacancy { result > 0.0 }
  claim if @has_verdict and @extra_rent < @extra_vacancy { result < 0.0 }
  claim if not @has_verdict or @extra_rent == @extra_vacancy { result == 0.0 }

  if not @has_verdict or @extra_rent == @extra_vacancy { return 0.0 }
  F64(@extra_rent - @extra_vacancy) / F64(@extra_rent.abs() + @extra_vacancy.abs())
}

// Returns how many blocks, of at most `most`, stand for one of the two amounts.
pub fn Weighing.blocks(self, amount: Int, most: Int) -> Int {
  if amount <= 0 { 0 } else { (amount * most).ceil_div(max(@extra_rent, @extra_vacancy)) }
}
