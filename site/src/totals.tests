import ./samples { small_facility }
import ./study { Study }

fn sample_totals(group: Group) -> List<Totals> {
  running_totals(Study(small_facility(), 4).pairs, group, 4)
}

// Ana pays 110 a month. Cal's unit earns 120, 0, 45 and 90, and Fay's earns 0 and then 50 a month.
test "the raised side's totals count empty months and next tenants" {
  totals = sample_totals(:raised)
  expect totals.map(month => month.income / 100) == [230, 390, 595, 845]
  expect totals.map(month => month.moved_out) == [1, 2, 2, 2]
  expect totals.map(month => month.empty_days) == [30, 60, 75, 75]
  expect totals[3].empty_cost == 20_000
}

// Bea, Eli and Hal pay 260 a month between them, until Eli goes.
test "the unchanged side's totals count its empty months" {
  totals = sample_totals(:unchanged)
  expect totals.map(month => month.income / 100) == [260, 520, 780, 930]
  expect totals[3] == Totals {
    moved_out: 1,
    old_rent: 104_000,
    empty_days: 30,
    empty_cost: 11_000,
    income: 93_000,
  }
}

expect running_totals([], :raised, 2) == [Totals {}, Totals {}]
