import ./invent { Market, invent }
import ./pairing { Pairing, pair_plainly }
import ./samples { Sketch, sketched_facility, small_facility, two_rooms, with_marks }
import ./units { Review, Tenancy, Unit }

fn paired_units(study: Study) -> Text {
  study.pairs.map(pair => "{pair.raised.case.unit + 1}&{pair.unchanged.case.unit + 1}").join(" ")
}

fn left_out_units(study: Study) -> Text {
  study.left_out.map(left => "{left.case.unit + 1} {left.reason.name}").join(", ")
}

test "each increase is paired, or left out for a reason" {
  study = Study(small_facility(), 4)
  expect paired_units(study) == "1&2 3&4 5&6"
  expect left_out_units(study) == "8 too_recent, 7 no_match"
}

test "a unit is followed through its empty weeks to the next tenant" {
  months = Study(small_facility(), 4).pairs[1].raised.months
  expect months.map(month => Int(month.income)) == [12_000, 0, 4_500, 9_000]
  expect months.map(month => month.empty_days) == [0, 30, 15, 0]
  expect months.map(month => month.has_left) == [false, true, true, true]
}

test "a pair may use the last month on record, and none after it" {
  expect paired_units(Study(small_facility(), 6)) == "1&2 3&4 5&6"
  expect paired_units(Study(small_facility(), 7)) == "1&2 5&6"
}

test "a comparison that's too recent to follow is no match" {
  study = Study(small_facility(), 12)
  expect paired_units(study) == "1&2"
  expect left_out_units(study) == "3 too_recent, 8 too_recent, 5 no_match, 7 no_match"
}

test "a facility with no units has nothing to compare" {
  study = Study(Facility { name: "Empty", origin: :invented, units: [], records_end: 24 }, 6)
  expect study.pairs.is_empty() and study.left_out.is_empty()
}

fn pairing_of(study: Study) -> Pairing {
  Pairing {
    pairs: study.pairs.map(pair => (pair.raised.case, pair.unchanged.case)),
    no_match: study.left_out.filter(left => left.reason == :no_match).map(left => left.case),
    too_recent: study.left_out.filter(left => left.reason == :too_recent).map(left => left.case),
    not_first: study.left_out.filter(left => left.reason == :not_first).map(left => left.case),
    special: study.left_out.filter(left => left.reason == :special).map(left => left.case),
  }
}

test "an invented facility is paired as README.md says" {
  (seed, market) = each((10, Market.steady), (1, Market.tight), (-4, Market.slack))
  months = each(6, 12, 18, 24)
  facility = invent(seed, market)
  expected = pair_plainly(facility, months)
  expect pairing_of(Study(facility, months)) == expected
  expect expected.pairs.size > 0 and expected.no_match.size > 0 and expected.too_recent.size > 0
}

test "a small facility, with many ties and near misses, is paired as README.md says" (
  sketch: Sketch,
) {
  facility = sketched_facility(sketch)
  months = each(1, 6, 24)
  expect pairing_of(Study(facility, months)) == pair_plainly(facility, months)
}

test "a stay is counted in whole months, so two that match can be 89 days apart and no more" {
  (later_day, expected) = each((90, "1&2"), (91, ""))
  expect paired_units(Study(two_rooms(1, later_day), 6)) == expected
}

// Both rooms are let at $100, and are reviewed to these rents in each month from month 12.
fn reviewed_rooms(first: [Int], second: [Int]) -> Study {
  var facility = two_rooms(0, 0)
  for at, dollars in [first, second] {
    reviews = List.filled_by(dollars.size, i => Review { month: 12 + i, rent: dollars[i] * 100 })
    var unit = Unit("{at + 1}", :room)
    unit.let_to(Tenancy { ..facility.units[at].tenancies[0], reviews })
    facility.units[at] = unit
  }

  Study(facility, 12)
}

test "a comparison may be raised later, which adds to its income and is left out" {
  study = reviewed_rooms([110], [100, 120])
  expect paired_units(study) == "1&2" and left_out_units(study) == "2 not_first"
  expect study.pairs[0].unchanged.months[..2].map(month => Int(month.income)) == [10_000, 12_000]
}

test "a first review that cuts the rent is on neither side, and nor is any review after it" {
  expect left_out_units(reviewed_rooms([110], [90, 90])) == "1 no_match"
  study = reviewed_rooms([80, 100], [100])
  expect study.pairs.is_empty() and left_out_units(study) == "1 not_first"
  expect study.left_out[0].case.increase == 25
}

test "a large facility is paired as README.md says of an owner's own records" {
  facility = Facility { ..invent(10, :steady), origin: :own }
  expected = pair_plainly(facility, 12)
  expect pairing_of(Study(facility, 12)) == expected
  expect 100 < expected.pairs.size < pair_plainly(invent(10, :steady), 12).pairs.size
}

test "a tenancy on special terms is on neither side, and its own increase is still listed" {
  (tenant, pairs, left_out) = each(
    ("Bea", "3&4 5&6", "8 too_recent, 1 no_match, 7 no_match"),
    ("Ana", "3&4 5&6", "8 too_recent, 1 special, 7 no_match"),
    ("Ivy", "1&2 3&4 5&6", "8 too_recent, 7 special"),
    ("Jon", "1&2 3&4 5&6", "8 too_recent, 7 no_match"),
  )
  study = Study(with_marks(small_facility(), held => held.tenant == tenant), 4)
  expect paired_units(study) == pairs and left_out_units(study) == left_out
}

test "a next tenant on special terms still pays their unit's rent" {
  marked = with_marks(small_facility(), held => held.tenant == "Dee")
  expect Study(marked, 4).pairs == Study(small_facility(), 4).pairs
}

test "a large facility with many on special terms is paired as README.md says" {
  facility = with_marks(invent(10, :steady), held => held.moved_in % 5 == 0)
  expected = pair_plainly(facility, 12)
  expect pairing_of(Study(facility, 12)) == expected
  expect expected.pairs.size > 100 and expected.special.size > 100
}
