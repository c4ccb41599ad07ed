// A room that was reviewed in a July, after a stay of a year.
const raised = Case {
  unit: 0,
  tenancy: 0,
  unit_type: :room,
  start: 18,
  stay: 12,
  rent: 10_000,
  increase: 10,
}

const twin = Case { ..raised, unit: 1, increase: none }

fn partner_among(comparisons: [Case], origin: Origin = :invented) -> Size? {
  find_partners([raised], comparisons, origin)[0]
}

test "a stay may differ by two months, and no more" {
  expect partner_among([Case { ..twin, stay: each(10, 12, 14) }]) == 0
  expect partner_among([Case { ..twin, stay: each(9, 15) }]) is none
}

test "in invented records, a pair's season has to be the same, though its year needn't be" {
  expect partner_among([Case { ..twin, start: each(17, 19, 30) }]) == 0
  expect partner_among([Case { ..twin, start: each(16, 20) }]) is none
}

test "in an owner's own records, a pair's reviews have to be in the very same season" {
  expect partner_among([Case { ..twin, start: each(17, 19) }], origin: :own) == 0
  expect partner_among([Case { ..twin, start: each(6, 16, 20, 30) }], origin: :own) is none
}

test "in an owner's own records, a rent may differ by 3% of the increase's, and no more" {
  expect partner_among([Case { ..twin, rent: each(9_700, 10_300) }], origin: :own) == 0
  expect partner_among([Case { ..twin, rent: each(9_699, 10_301) }], origin: :own) is none
}

test "a December goes with the February after it, and not the one before" {
  (february, expected) = each((25, true), (13, false))
  partners = find_partners([Case { ..raised, start: 23 }], [Case { ..twin, start: february }], :own)
  expect (partners[0] is not none) == expected
}

test "a comparison is another unit of the same type" {
  expect partner_among([Case { ..twin, unit_type: :closet }]) is none
  expect partner_among([Case { ..twin, unit: 0, tenancy: 1 }]) is none
}

test "the closest stay wins, then the closest rent, then the closest date" {
  expect partner_among([Case { ..twin, stay: 13 }, Case { ..twin, rent: 5_000 }]) == 1
  expect partner_among([Case { ..twin, rent: 9_900 }, Case { ..twin, start: 90 }]) == 1
  expect partner_among([Case { ..twin, start: 90 }, Case { ..twin, start: 30 }]) == 1
}

test "once a comparison is taken, the next increase gets a worse one or none" {
  increases = [raised, Case { ..raised, unit: 5 }, Case { ..raised, unit: 6 }]
  partners = find_partners(increases, [Case { ..twin, unit: 2, stay: 14 }, twin], :invented)
  expect partners[0] == 1 and partners[1] == 0 and partners[2] is none
}

expect partner_among([]) is none
expect find_partners([], [twin], :invented).is_empty()
