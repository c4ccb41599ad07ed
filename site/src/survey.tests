import ./samples { pair_gaining, small_facility }

fn finding(unit_type: UnitType, pairs: Size, gain: Int) -> Finding {
  Finding { unit_type, band: bands[1], payoff: Payoff(List.filled(pairs, pair_gaining([gain])), 1) }
}

test "each pair is in the cell for its unit type and increase" {
  filled = survey(Study(small_facility(), 4)).filter(found => found.payoff.pairs > 0)
  expect filled.map(found => "{found.name(:invented)}: {found.payoff.gains[3] / 100}").join(", ")
    == "1–7% on 5×5 units: -50, 8–14% on 10×10 units: 40, 15–22% on 10×10 units: -75"
}

test "the summary passes over a large gain that rests on a few pairs" {
  findings = [
    finding(:locker, 20, 200),
    finding(:closet, 20, 300),
    finding(:room, 3, 900),
    finding(:studio, 20, -700),
    finding(:garage, 20, -400),
  ]
  expect summary(findings, :invented)
    == "The best clear result was 8–14% on 5×10 units, at $3 more each. "
      + "The worst clear result was 8–14% on 10×15 units, at $7 less each."
}

expect summary([finding(:room, 20, 0)], :invented) == "None clearly paid. None clearly lost."

test "a cell says how soon it paid, or why it has no month" {
  findings = [
    finding(:room, 20, 5), finding(:room, 20, -5), finding(:room, 20, 0), finding(:room, 3, 5),
  ]
  expect findings.map(found => found.outcome()).join(", ") == "month 1, lost, too close, too few"
}

type Dollars = Int where -4 <= it <= 4

// A cell that's noisy has pairs $5 either side of its gain, for a margin of $2.40.
test "the summary names the extremes of the clear results, and says that's what they are" (
  cells: List<(Dollars, Bool)>,
) {
  findings = cells.map(((gain, is_noisy)) => {
    noise = if is_noisy { 500 } else { 0 }
    pairs = List.filled_by(20, i => pair_gaining([100 * gain + [noise, -noise][i % 2]]))
    Finding { unit_type: :room, band: bands[1], payoff: Payoff(pairs, 1) }
  })

  clear = cells.filter(((gain, is_noisy)) => not is_noisy or gain.abs() > 2).map(cell => cell.0)
  (best, worst) = (clear.max() else 0, clear.min() else 0)
  said = summary(findings, :invented)
  named = "clear result was 8–14% on 10×10 units, at"
  expect said.starts_with(
    if best > 0 { "The best {named} ${best} more" } else { "None clearly paid" }
  )
  expect said.ends_with(
    if worst < 0 { "The worst {named} ${-worst} less each." } else { "None clearly lost." }
  )
}
