import ./samples { small_facility }

fn paired_units(study: Study) -> Text {
  study.pairs.map(pair => "{pair.raised.case.unit + 1}&{pair.unchanged.case.unit + 1}").join(" ")
}

fn left_out_units(study: Study) -> Text {
  study.left_out.map(left => "{left.case.unit + 1} {left.reason.name}").join(", ")
}

test "each increase is paired, or left out for a reason" {
  study = Study(small_facility(), 4)
  expect paired_units(study) == "1&2 3&4 5&6"
  expect left_out_units(study) == "8 too_recent, 7 no_match"
}

test "a unit is followed through its empty weeks to the next tenant" {
  months = Study(small_facility(), 4).pairs[1].raised.months
  expect months.map(month => Int(month.income)) == [12_000, 0, 4_500, 9_000]
  expect months.map(month => month.empty_days) == [0, 30, 15, 0]
  expect months.map(month => month.has_left) == [false, true, true, true]
}

test "a pair may use the last month on record, and none after it" {
  expect paired_units(Study(small_facility(), 6)) == "1&2 3&4 5&6"
  expect paired_units(Study(small_facility(), 7)) == "1&2 5&6"
}

test "a comparison that's too recent to follow is no match" {
  study = Study(small_facility(), 12)
  expect paired_units(study) == "1&2"
  expect left_out_units(study) == "3 too_recent, 8 too_recent, 5 no_match, 7 no_match"
}

test "a facility with no units has nothing to compare" {
  study = Study(Facility { name: "Empty", units: [], records_end: 24 }, 6)
  expect study.pairs.is_empty() and study.left_out.is_empty()
}
