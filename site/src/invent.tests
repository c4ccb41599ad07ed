import ./study { Study }

// Returns how many more of the raised tenants left than of their comparisons, per 100 pairs.
fn extra_move_outs(study: Study) -> F64 {
  last = study.months - 1
  raised = study.pairs.count(pair => pair.raised.months[last].has_left)
  unchanged = study.pairs.count(pair => pair.unchanged.months[last].has_left)
  100.0 * F64(raised - unchanged) / F64(study.pairs.size)
}

fn tenancies_of(facility: Facility) -> List<Tenancy> {
  facility.units.flat_map(unit => unit.tenancies)
}

fn mean_rent(tenancies: [Tenancy]) -> F64 {
  tenancies.sum(tenancy => F64(tenancy.rent)) / F64(tenancies.size)
}

test "a seed always gives the same facility, and another seed gives another" {
  expect tenancies_of(invent(7, :steady)) == tenancies_of(invent(7, :steady))
  expect tenancies_of(invent(7, :steady)) != tenancies_of(invent(8, :steady))
}

test "a tenancy is reviewed after 6 to 31 months, unless it or the records end first" {
  for tenancy in tenancies_of(invent(each(10, -4), each(Market.all))) {
    first_month = tenancy.moved_in / 30
    moved_out = tenancy.moved_out else panic("they all leave")
    expect moved_out % 30 == 0 and first_month < moved_out / 30 <= 2027 * 12
    expect tenancy.reviews.size <= 1
    if tenancy.reviews.first() is some(review) {
      expect 6 <= review.month - first_month <= 31 and review.month < 2027 * 12
    } else {
      expect min(moved_out / 30, 2026 * 12 + 11) - first_month < 31
    }
  }
}

// A comparison may come from any year, which would be unfair if rents drifted.
test "list prices are the same in the last five years as in the first five" {
  unit_type = each(UnitType.all)
  units = invent(10, :steady).units.filter(unit => unit.unit_type == unit_type)
  tenancies = units.flat_map(unit => unit.tenancies)
  early = mean_rent(tenancies.filter(tenancy => tenancy.moved_in < 2017 * 360))
  late = mean_rent(tenancies.filter(tenancy => tenancy.moved_in >= 2022 * 360))
  expect (late / early).is_near(1.0, 0.005)
}

test "in every market, most increases find a match and some don't" {
  study = Study(invent(1, each(Market.all)), 12)
  unmatched = study.left_out.count(left => left.reason == :no_match)
  expect study.pairs.size > 1500
  expect 0 < unmatched < study.pairs.size / 5
}

// With some 2,000 pairs, chance alone moves this figure by about 1.4, and the mean of four by 0.7.
test "where tenants don't mind increases, the study finds that they don't" {
  set_time_limit(60s)
  found = List.filled_by(4, seed => extra_move_outs(Study(invent_with(seed, 1.0, 0.0), 12)))
  expect (found.sum() / 4.0).abs() < 1.5
}

test "where tenants mind increases, the study finds extra move-outs" {
  expect extra_move_outs(Study(invent(1, :steady), 12)) > 10.0
}
