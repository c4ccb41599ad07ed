// The payoff for every unit type and band of increases, to show where increases paid.
import ./figures { dollars, whole }
import ./origin { Origin }
import ./payoff { Payoff, Verdict }
import ./selection { Band, Selection }
import ./study { Study }
import ./units { UnitType, least_increase, top_of_scale }

pub const bands: List<Band> = [
  Band { low: least_increase, high: 7 },
  Band { low: 8, high: 14 },
  Band { low: 15, high: 22 },
  Band { low: 23, high: top_of_scale },
]

// Every increase is in just one column.
claim every percent in least_increase..=top_of_scale { bands.count(band => band.has(percent)) == 1 }

pub data Finding { unit_type: UnitType, band: Band, payoff: Payoff }

// Says whether a cell adds up just the pairs of its own unit type and band.
spec fn Finding.is_from(self, study: Study) -> Bool {
  cell = Selection { unit_type: @unit_type, band: @band }
  @payoff.raised.size == study.months
    and @payoff.is_of(study.pairs.filter(pair => cell.covers(pair.raised.case)))
}

fn find(study: Study, unit_type: UnitType, band: Band) -> Finding {
  claim result.unit_type == unit_type and result.band == band and result.is_from(study)

  pairs = Selection { unit_type, band }.pairs(study)
  Finding { unit_type, band, payoff: Payoff(pairs, study.months) }
}

pub fn survey(study: Study) -> List<Finding> {
  claim every finding in result { finding.is_from(study) }

  // No cell is missing or repeated, and they come row by row, in the order of the headings.
  claim result.size == 20
  claim every at, finding in result {
    Int(finding.unit_type) == at / 4 and finding.band == bands[at % 4]
  }

  UnitType.all.flat_map(unit_type => bands.map(band => find(study, unit_type, band)))
}

pub fn Finding.selection(self) -> Selection { Selection { unit_type: @unit_type, band: @band } }

pub fn Finding.name(self, origin: Origin) -> Text {
  "{@band.label(origin)} on {@unit_type.label} units"
}

pub fn Finding.outcome(self) -> Text {
  match @payoff.verdict() {
    :paid(payback) => "month {payback}"
    :lost => "lost"
    :unclear => "too close"
    :too_few => "too few"
  }
}

// Names the best and the worst, but only among those that are clear of their margins.
pub fn summary(findings: [Finding], origin: Origin) -> Text {
  best = match clearest(findings, verdict => verdict is :paid(_)) {
    some(found) =>
      "The best clear result was {found.name(origin)}, at {dollars(found.payoff.gain())} more each."
    none => "None clearly paid."
  }

  worst = match clearest(findings, verdict => verdict == :lost) {
    some(found) => "The worst clear result was {found.name(origin)}, at {dollars(-found.payoff.gain())} less each."
    none => "None clearly lost."
  }

  "{best} {worst}"
}

fn clearest(findings: [Finding], is_wanted: fn(Verdict) -> Bool) -> Finding? {
  judged = findings.filter(finding => is_wanted(finding.payoff.verdict()))
  judged.max_by(finding => whole(finding.payoff.gain().abs()))
}
