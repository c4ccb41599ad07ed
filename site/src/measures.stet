// The three things on which the two groups are compared, as lines to draw and figures to read.
import ./figures { dollars, whole }
import ./payoff { Payoff }
import ./totals { Totals }

pub table Measure | title: Str    | least_step: F64 {
  move_outs       | "Move-outs"   | 1.0
  empty_weeks     | "Empty weeks" | 1.0
  income          | "Income"      | 100.0
}

pub fn Measure.caption(self, month: Int) -> Text {
  match self {
    :move_outs => "Tenants gone by month {month}"
    :empty_weeks => "Weeks empty per unit, by month {month}"
    :income => "Rent per unit, by month {month}"
  }
}

// A month is counted from 1 here, and month 0 is the review.
pub fn Measure.value(self, payoff: Payoff, side: [Totals], month: Int) -> F64 {
  if month == 0 {
    return if self == :income { payoff.per_pair(side[0].old_rent) } else { 0.0 }
  }

  totals = side[month - 1]
  match self {
    :move_outs => 100.0 * payoff.per_pair(totals.moved_out)
    :empty_weeks => payoff.per_pair(totals.empty_days) / 7.0
    // Running totals of income would look like one straight line, so this is the month's own.
    :income =>
      payoff.per_pair(totals.income - (if month == 1 { 0 } else { side[month - 2].income }))
  }
}

pub fn Measure.series(self, payoff: Payoff, side: [Totals]) -> List<F64> {
  List.filled_by(side.size + 1, month => @value(payoff, side, month))
}

pub fn Measure.tick_label(self, value: F64) -> Text {
  match self {
    :move_outs => "{whole(value)}%"
    :empty_weeks => "{whole(value)}"
    :income => dollars(value)
  }
}

pub data Reading { figure: Text, note: Text }

pub fn Measure.reading(self, payoff: Payoff, side: [Totals], month: Int) -> Reading {
  value = @value(payoff, side, month)
  totals = side[month - 1]
  (figure, note) = match self {
    :move_outs =>
      ("{whole(value)}%", "{totals.moved_out.with_commas()} of {payoff.pairs.with_commas()}")
    :empty_weeks =>
      (value.to_fixed(1), "{whole(F64(totals.empty_days) / 7.0).with_commas()} in all")
    :income => (dollars(payoff.per_pair(totals.income)), "{dollars(value)} that month")
  }

  Reading { figure, note }
}
