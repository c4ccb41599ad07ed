import ./samples { pair_gaining, small_facility }

fn finding(unit_type: UnitType, pairs: Size, gain: Int) -> Finding {
  Finding { unit_type, band: bands[1], payoff: Payoff(List.filled(pairs, pair_gaining([gain])), 1) }
}

test "each pair is in the cell for its unit type and increase" {
  filled = survey(Study(small_facility(), 4)).filter(found => found.payoff.pairs > 0)
  expect filled.map(found => "{found.name()}: {found.payoff.gains[3] / 100}").join(", ")
    == "1–7% on 5×5 units: -50, 8–14% on 10×10 units: 40, 15–22% on 10×10 units: -75"
}

test "the summary passes over a large gain that rests on a few pairs" {
  findings = [
    finding(:locker, 20, 200),
    finding(:closet, 20, 300),
    finding(:room, 3, 900),
    finding(:studio, 20, -700),
    finding(:garage, 20, -400),
  ]
  expect summary(findings)
    == "Best was 8–14% on 5×10 units, at $3 more each. Worst was 8–14% on 10×15 units, at $7 less each."
}

expect summary([finding(:room, 20, 0)]) == "None clearly paid. None clearly lost."

test "a cell says how soon it paid, or why it has no month" {
  findings = [
    finding(:room, 20, 5), finding(:room, 20, -5), finding(:room, 20, 0), finding(:room, 3, 5),
  ]
  expect findings.map(found => found.outcome()).join(", ") == "month 1, lost, too close, too few"
}
