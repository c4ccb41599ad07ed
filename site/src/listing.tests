import ./samples { small_facility, two_rooms }
import ./study { Study }
import ./units { Tenancy, Unit }

test "a pair's row has its own gain" {
  rows = pair_rows(Study(small_facility(), 4).pairs)
  expect rows.map(row => row.gain) == [4_000, -7_500, -5_000]
  expect rows[1] == PairRow { position: 1, date: "0001-07", percent: 20, gain: -7_500 }
}

test "an increase that's left out says why" {
  rows = left_out_rows(small_facility(), Study(small_facility(), 4).left_out)
  expect rows.map(row => "{row.tenant}: {row.reason}").join("; ")
    == "Jon, 10×10 #8: Too recent to follow; Ivy, 10×20 #7: No suitable match"
}

fn story(facility: Facility, side: Side, after: Size) -> Text {
  month_story(side, after, stretches(facility, side.case, after))
}

test "each month says who was in the unit" {
  facility = small_facility()
  side = Study(facility, 4).pairs[1].raised
  expect situation(side.case) == "Jul 1 · 18 months in · $100"
  expect story(facility, side, 0) == "Jul 1: the same tenant, $120"
  expect story(facility, side, 1) == "Aug 1: empty, $0"
  expect story(facility, side, 2) == "Sep 1: a later tenant after 15 empty days, $45"
  expect story(facility, side, 3) == "Oct 1: a later tenant, $90"
}

test "a month that a tenant leaves in is told in order" {
  var facility = two_rooms(0, 0), unit = Unit("1", :room)
  unit.let_to(Tenancy { ..facility.units[0].tenancies[0], moved_out: 370 })
  unit.let_to(Tenancy { tenant: "Cy", moved_in: 371, moved_out: 395, rent: 3_000 })
  facility.units[0] = unit
  side = Study(facility, 2).pairs[0].raised
  expect story(facility, side, 0)
    == "Jan 1: the same tenant for 10 days, then empty for 1 day, "
      + "then a later tenant for 19 days, $56"
  expect story(facility, side, 1) == "Feb 1: a later tenant for 5 days, then empty for 25 days, $5"
}
