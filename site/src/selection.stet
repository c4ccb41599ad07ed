// Which of a study's increases are being looked at.
import ./facility { Facility }
import ./matching { Case }
import ./origin { Origin }
import ./study { LeftOut, Pair, Study, are_separate, times_listed }
import ./units { Percent, UnitType, least_increase, most_increase }

// A range of increases, including both ends.
pub data Band { low: Percent, high: Percent } where low <= high

pub const every_increase = Band { low: least_increase, high: most_increase }

// The two ends may come in either order, and from anywhere, as they do in a drag.
pub fn Band.between(one: Int, other: Int) -> Band {
  claim every percent in 1..=30 {
    if one <= percent <= other or other <= percent <= one { result.low <= percent <= result.high }
  }

  claim result.low >= min(min(one, other), 30) and result.high <= max(max(one, other), 1)

  Band {
    low: min(one, other).clamp(least_increase, most_increase),
    high: max(one, other).clamp(least_increase, most_increase),
  }
}

pub fn Band.has(self, percent: Int) -> Bool { @low <= percent <= @high }

pub fn size_label(percent: Int, origin: Origin) -> Text {
  if percent == most_increase and origin == :own { "{percent}%+" } else { "{percent}%" }
}

pub fn Band.label(self, origin: Origin) -> Text {
  high = size_label(@high, origin)
  if @low == @high { high } else { "{@low}–{high}" }
}

// With no unit type, it takes in all of them.
pub data Selection { unit_type: UnitType? = none, band: Band = every_increase }

// The claims use this and not `has`, so that one slip can't change both.
pub spec fn Selection.covers(self, case: Case) -> Bool {
  case.increase is some(percent)
    and @band.low <= (if percent > 30 { 30 } else { percent }) <= @band.high
    and if @unit_type is some(chosen) { case.unit_type == chosen } else { true }
}

// An increase that's off the end of the scale is selected with the largest size.
pub fn Selection.has(self, case: Case) -> Bool {
  claim result == @covers(case)

  percent = case.increase else return false
  @band.has(min(percent, most_increase)) and (@unit_type is none or @unit_type == case.unit_type)
}

// A pair is chosen by its increase, so the two sides are always in or out together.
pub fn Selection.pairs(self, study: Study) -> List<Pair> {
  claim result == study.pairs.filter(pair => @covers(pair.raised.case))

  // The figures on the page never count a tenancy twice.
  claim are_separate(result)

  study.pairs.filter(pair => @has(pair.raised.case))
}

pub fn Selection.left_out(self, study: Study) -> List<LeftOut> {
  claim result == study.left_out.filter(left => @covers(left.case))

  study.left_out.filter(left => @has(left.case))
}

pub data Count { paired: Int, no_match: Int, too_recent: Int, not_first: Int = 0, special: Int = 0 }

pub fn Count.left_out(self) -> Int { @no_match + @too_recent + @not_first + @special }

pub fn Count.all(self) -> Int { @paired + @left_out() }

spec fn Selection.is_counted_by(self, count: Count, study: Study) -> Bool {
  left_out = study.left_out.filter(left => @covers(left.case))
  count.paired == study.pairs.count(pair => @covers(pair.raised.case))
    and count.no_match == left_out.count(left => left.reason == :no_match)
    and count.too_recent == left_out.count(left => left.reason == :too_recent)
    and count.not_first == left_out.count(left => left.reason == :not_first)
    and count.special == left_out.count(left => left.reason == :special)
}

pub fn Selection.count(self, study: Study) -> Count {
  claim @is_counted_by(result, study)

  // The tally agrees with the lists beside it.
  claim result.paired == @pairs(study).size
  claim result.no_match + result.too_recent + result.not_first + result.special
    == @left_out(study).size
  claim result.all() == @pairs(study).size + @left_out(study).size

  Count {
    paired: study.pairs.count(pair => @has(pair.raised.case)),
    no_match: study.left_out.count(left => @has(left.case) and left.reason == :no_match),
    too_recent: study.left_out.count(left => @has(left.case) and left.reason == :too_recent),
    not_first: study.left_out.count(left => @has(left.case) and left.reason == :not_first),
    special: study.left_out.count(left => @has(left.case) and left.reason == :special),
  }
}

// Counts the increases of each size, from the least to the most.
pub fn count_by_size(study: Study, unit_type: UnitType?) -> List<Count> {
  claim result.size == 30
  claim every i, count in result {
    Selection { unit_type, band: Band { low: i + 1, high: i + 1 } }.is_counted_by(count, study)
  }

  List.filled_by(most_increase - least_increase + 1, i => {
    percent = least_increase + i
    Selection { unit_type, band: Band.between(percent, percent) }.count(study)
  })
}

// From the records to the page's two lists: each selected increase is in just one of them, once,
// and nothing else is in either.
pub proof fn lists_each_increase_once(
  facility: Facility,
  months: Size,
  selection: Selection,
  case: Case,
) {
  claim if Study(facility, months) returns study {
    times_listed(case, selection.pairs(study), selection.left_out(study))
      == Int(facility.has_increase(case) and selection.covers(case))
  }
}
