import ./samples { small_facility, with_marks }

fn count_of(selection: Selection) -> Count { selection.count(Study(small_facility(), 4)) }

// Leaves off any reason that nothing was left out for.
fn in_words(count: Count) -> Text {
  reasons = Reason.all.filter(reason => count.left_out_for(reason) != 0)
  parts = reasons.map(reason => Text(", {count.left_out_for(reason)} {reason.name}"))
  "{count.paired} paired{parts.join("")}"
}

test "at first, every increase is selected" {
  expect in_words(count_of(Selection {})) == "3 paired, 1 too_recent, 1 no_match"
}

test "an increase on special terms is counted apart" {
  count = Selection {}.count(Study(with_marks(small_facility(), held => held.tenant == "Ana"), 4))
  expect in_words(count) == "2 paired, 1 too_recent, 1 special, 1 no_match" and count.all() == 5
}

test "a band includes both of its ends" {
  expect count_of(Selection { band: Band.between(10, 20) }).all() == 4
  expect in_words(count_of(Selection { band: Band.between(11, 19) })) == "0 paired, 1 too_recent"
}

test "a unit type and a band both have to fit" {
  selection = Selection { unit_type: :room, band: Band.between(1, 10) }
  expect in_words(count_of(selection)) == "1 paired"
}

test "an increase of over 30% is selected with 30%" {
  case = Case { ..Study(small_facility(), 4).pairs[0].raised.case, increase: each(30, 31, 5_000) }
  expect Selection { band: Band.between(30, 30) }.has(case)
  expect not Selection { band: Band.between(1, 29) }.has(case)
}

expect Band.between(12, 5).label(:invented) == "5–12%"
expect Band.between(-4, 99) == every_increase
expect Band.between(40, 50).label(:invented) == "30%"
expect Band.between(30, 30).label(:own) == "30%+"
expect Band.between(23, 30).label(:own) == "23–30%+"
expect Band.between(23, 29).label(:own) == "23–29%"
