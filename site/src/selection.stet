// Which of a study's increases are being looked at.
import ./facility { Facility }
import ./matching { Case }
import ./origin { Origin }
import ./study { LeftOut, Pair, Reason, Study, are_separate, times_listed }
import ./units { Percent, UnitType, least_increase, top_of_scale }

// A range of increases, including both ends.
pub data Band { low: Percent, high: Percent } where low <= high

pub const every_increase = Band { low: least_increase, high: top_of_scale }

// The two ends may come in either order, and from anywhere, as they do in a drag.
pub fn Band.between(one: Int, other: Int) -> Band {
  claim every percent in 1..=30 {
    if one <= percent <= other or other <= percent <= one { result.low <= percent <= result.high }
  }

  claim result.low >= min(min(one, other), 30) and result.high <= max(max(one, other), 1)

  Band {
    low: min(one, other).clamp(least_increase, top_of_scale),
    high: max(one, other).clamp(least_increase, top_of_scale),
  }
}

pub fn Band.has(self, percent: Int) -> Bool { @low <= percent <= @high }

pub fn size_label(percent: Int, origin: Origin) -> Text {
  if percent == top_of_scale and origin == :own { "{percent}%+" } else { "{percent}%" }
}

pub fn Band.label(self, origin: Origin) -> Text {
  high = size_label(@high, origin)
  if @low == @high { high } else { "{@low}–{high}" }
}

// With no unit type, it takes in all of them.
pub data Selection { unit_type: UnitType? = none, band: Band = every_increase }

// The claims use this and not `has`, so that one slip can't change both.
pub spec fn Selection.covers(self, case: Case) -> Bool {
  case.increase is some(percent)
    and @band.low <= (if percent > 30 { 30 } else { percent }) <= @band.high
    and if @unit_type is some(chosen) { case.unit_type == chosen } else { true }
}

// An increase that's off the end of the scale is selected with the largest size.
pub fn Selection.has(self, case: Case) -> Bool {
  claim result == @covers(case)

  percent = case.increase else return false
  @band.has(min(percent, top_of_scale)) and (@unit_type is none or @unit_type == case.unit_type)
}

// A pair is chosen by its increase, so the two sides are always in or out together.
pub fn Selection.pairs(self, study: Study) -> List<Pair> {
  claim result == study.pairs.filter(pair => @covers(pair.raised.case))

  // The figures on the page never count a tenancy twice.
  claim are_separate(result)

  study.pairs.filter(pair => @has(pair.raised.case))
}

pub fn Selection.left_out(self, study: Study) -> List<LeftOut> {
  claim result == study.left_out.filter(left => @covers(left.case))

  study.left_out.filter(left => @has(left.case))
}

// `by_reason` has how many were left out for each Reason, in order.
pub type Count { pub readonly paired: Int, by_reason: List<Int> }
  claim @by_reason.size == Reason.all.size

pub fn Count.left_out_for(self, reason: Reason) -> Int { @by_reason[Int(reason)] }

pub fn Count.left_out(self) -> Int { @by_reason.sum() }

pub fn Count.all(self) -> Int { @paired + @left_out() }

spec fn Selection.is_counted_by(self, count: Count, study: Study) -> Bool {
  left_out = study.left_out.filter(left => @covers(left.case))
  count.paired == study.pairs.count(pair => @covers(pair.raised.case)) and every reason: Reason {
    count.left_out_for(reason) == left_out.count(left => left.reason == reason)
  }
}

pub fn Selection.count(self, study: Study) -> Count {
  claim @is_counted_by(result, study)

  // The tally agrees with the lists beside it.
  claim result.paired == @pairs(study).size
  claim result.all() == @pairs(study).size + @left_out(study).size

  var by_reason = List.filled(Reason.all.size, 0)
  for at, left in study.left_out {
    invariant by_reason.sum() == study.left_out[..at].count(done => @covers(done.case))

    if @has(left.case) { by_reason[Int(left.reason)] += 1 }
  }

  Count { paired: study.pairs.count(pair => @has(pair.raised.case)), by_reason }
}

// Counts the increases of each size, from the least to the most.
pub fn count_by_size(study: Study, unit_type: UnitType?) -> List<Count> {
  claim result.size == 30
  claim every i, count in result {
    Selection { unit_type, band: Band { low: i + 1, high: i + 1 } }.is_counted_by(count, study)
  }

  List.filled_by(top_of_scale - least_increase + 1, i => {
    percent = least_increase + i
    Selection { unit_type, band: Band.between(percent, percent) }.count(study)
  })
}

// From the records to the page's two lists: each selected increase is in just one of them, once,
// and nothing else is in either.
pub proof fn lists_each_increase_once(
  facility: Facility,
  months: Size,
  selection: Selection,
  case: Case,
) {
  claim if Study(facility, months) returns study {
    times_listed(case, selection.pairs(study), selection.left_out(study))
      == Int(facility.has_increase(case) and selection.covers(case))
  }
}
