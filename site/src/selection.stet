// Which of a study's increases are being looked at.
import ./matching { Case }
import ./study { LeftOut, Pair, Study }
import ./units { Percent, UnitType, least_increase, most_increase }

// A range of increases, including both ends.
pub data Band { low: Percent, high: Percent } where low <= high

pub const every_increase = Band { low: least_increase, high: most_increase }

// The two ends may come in either order, and from anywhere, as they do in a drag.
pub fn Band.between(one: Int, other: Int) -> Band {
  Band {
    low: min(one, other).clamp(least_increase, most_increase),
    high: max(one, other).clamp(least_increase, most_increase),
  }
}

pub fn Band.has(self, percent: Int) -> Bool { @low <= percent <= @high }

pub fn Band.label(self) -> Text {
  if @low == @high { "{@low}%" } else { "{@low}–{@high}%" }
}

// With no unit type, it takes in all of them.
pub data Selection { unit_type: UnitType? = none, band: Band = every_increase }

pub fn Selection.has(self, case: Case) -> Bool {
  percent = case.increase else return false
  @band.has(percent) and (@unit_type is none or @unit_type == case.unit_type)
}

// A pair is chosen by its increase, so the two sides are always in or out together.
pub fn Selection.pairs(self, study: Study) -> List<Pair> {
  study.pairs.filter(pair => @has(pair.raised.case))
}

pub fn Selection.left_out(self, study: Study) -> List<LeftOut> {
  study.left_out.filter(left => @has(left.case))
}

pub data Count { paired: Int, no_match: Int, too_recent: Int }

pub fn Count.left_out(self) -> Int { @no_match + @too_recent }

pub fn Count.all(self) -> Int { @paired + @left_out() }

pub fn Selection.count(self, study: Study) -> Count {
  claim result.paired == @pairs(study).size
  claim result.no_match + result.too_recent == @left_out(study).size

  Count {
    paired: study.pairs.count(pair => @has(pair.raised.case)),
    no_match: study.left_out.count(left => @has(left.case) and left.reason == :no_match),
    too_recent: study.left_out.count(left => @has(left.case) and left.reason == :too_recent),
  }
}

// Counts the increases of each size, from the least to the most.
pub fn count_by_size(study: Study, unit_type: UnitType?) -> List<Count> {
  List.filled_by(most_increase - least_increase + 1, i => {
    percent = least_increase + i
    Selection { unit_type, band: Band.between(percent, percent) }.count(study)
  })
}
