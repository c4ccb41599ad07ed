// Puts a payoff into words.
import ./figures { dollars, whole }
import ./origin { Origin }
import ./payoff { Payoff, fewest_pairs }
import ./selection { Band, Selection, every_increase }

pub fn subject(selection: Selection, origin: Origin) -> Text {
  band = selection.band
  increases = if band == every_increase {
    "All increases"
  } else {
    "Increases of {band.label(origin)}"
  }

  chosen = selection.unit_type else return "{increases}, on every type of unit"
  "{increases}, on {chosen.label} units"
}

pub fn headline(payoff: Payoff) -> Text {
  match payoff.verdict() {
    :paid(payback) => "Yes, from {month_phrase(payback)}."
    :lost => "No, not within {payoff.months()} months."
    :unclear => "Too close to call."
    :too_few => if payoff.pairs == 0 { "Nothing to compare." } else { "Too few pairs to say." }
  }
}

pub fn explanation(payoff: Payoff, band: Band) -> Text {
  margin = payoff.margin() else {
    found = payoff.pairs.with_noun("pair")
    advice = if band == every_increase { "" } else { " Try a wider range of increases." }
    return "This leaves {found}, and a verdict takes {fewest_pairs}.{advice}"
  }

  comparison = "{income_sentence(payoff, margin)} {move_out_sentence(payoff)}"
  month = payoff.clear_from() else return comparison
  "{comparison} The gain was clear of its margin from {month_phrase(month)}."
}

fn month_phrase(month: Int) -> Text {
  if month == 1 { "the first month" } else { "month {month}" }
}

fn income_sentence(payoff: Payoff, margin: F64) -> Text {
  gap = "{dollars(payoff.gain().abs())} {if payoff.gain() < 0.0 { "less" } else { "more" }}"
  "Over {payoff.months()} months, the average unit whose rent went up brought in {gap} than its "
    + "comparison, give or take {dollars(margin)}."
}

fn move_out_sentence(payoff: Payoff) -> Text {
  last = payoff.last()
  extra = payoff.raised[last].moved_out - payoff.unchanged[last].moved_out
  per_hundred = whole(100.0 * payoff.per_pair(extra))
  if per_hundred == 0 {
    as_many = if extra == 0 { "As many" } else { "About as many" }
    return "{as_many} tenants moved out on one side as on the other."
  }

  tenants = if per_hundred.abs() == 1 { "tenant" } else { "tenants" }
  direction = if per_hundred > 0 { "more" } else { "fewer" }
  "For every 100 increases, {per_hundred.abs()} {direction} {tenants} moved out."
}
