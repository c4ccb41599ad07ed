import ./samples { small_facility }
import ./study { Study }

test "a pair's row has its own gain" {
  rows = pair_rows(Study(small_facility(), 4).pairs)
  expect rows.map(row => row.gain) == [4_000, -7_500, -5_000]
  expect rows[1] == PairRow { position: 1, date: "0001-07", percent: 20, gain: -7_500 }
}

test "an increase that's left out says why" {
  rows = left_out_rows(small_facility(), Study(small_facility(), 4).left_out)
  expect rows.map(row => "{row.tenant}: {row.reason}").join("; ")
    == "Jon, 10×10 #8: Too recent to follow; Ivy, 10×20 #7: No suitable match"
}

test "each month says who was in the unit" {
  side = Study(small_facility(), 4).pairs[1].raised
  expect situation(side.case) == "Jul 1 · 18 months in · $100"
  expect month_story(side, 0) == "Jul 1: the same tenant, $120"
  expect month_story(side, 1) == "Aug 1: empty, $0"
  expect month_story(side, 2) == "Sep 1: a later tenant after 15 empty days, $45"
  expect month_story(side, 3) == "Oct 1: a later tenant, $90"
}
