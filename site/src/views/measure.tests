import test_tabs { css, open_tab }
import ../audit { audit, money }
import ../invent { invent }
import ../study { Study }
import ./drawings { value_marked, values_drawn }

with test_tabs

test "each measure is read off for both groups, at the month that the keys choose" {
  tab = open_tab("/?unit=studio&low=15&months=18")
  presses = each(0, 3)
  for _ in 0..presses { tab.press_in("Income: month to read", "left") }
  month = 18 - presses
  expected = audit(months: 18, unit_type: :studio, low: 15, through: month)
  sides = [expected.raised, expected.unchanged]

  expect tab.texts(css(".measures hgroup p")) == [
    "Tenants gone by month {month}",
    "Weeks empty per unit, by month {month}",
    "Rent per unit, by month {month}",
  ]
  expect tab.texts(css(".move_outs .reading"))
    == sides.map(side => "{(100.0 * side.moved_out).to_fixed(0)}%")
  expect tab.texts(css(".empty_weeks .reading")) == sides.map(side => side.empty_weeks.to_fixed(1))
  expect tab.texts(css(".income .reading")) == sides.map(side => money(side.income))

  pairs = F64(expected.pairs)
  gone = (pairs * expected.raised.moved_out).to_fixed(0)
  weeks = (pairs * expected.raised.empty_weeks).round().to_int_clamped()
  before = audit(months: 18, unit_type: :studio, low: 15, through: month - 1)
  expect tab.texts(css(".raised .note")) == [
    "{gone} of {expected.pairs}",
    "{weeks.with_commas()} in all",
    "{money(expected.raised.income - before.raised.income)} that month",
  ]
}

test "each line is drawn from its own group's figures" {
  tab = open_tab("/?low=20")
  (second, third) = (audit(low: 20, through: 2), audit(low: 20, through: 3))
  for (line, before, after) in [
    (".line.raised", second.raised, third.raised),
    (".line.unchanged", second.unchanged, third.unchanged),
  ] {
    expect values_drawn(tab, ".move_outs", line).size == 13
    expect values_drawn(tab, ".move_outs", line)[3].is_near(100.0 * after.moved_out, 0.02)
    expect values_drawn(tab, ".empty_weeks", line)[3].is_near(after.empty_weeks, 0.02)
    expect values_drawn(tab, ".income", line)[3].is_near(after.income - before.income, 0.02)
  }
}

test "the income lines start from the rent before the review" {
  tab = open_tab("/?low=20")
  pairs =
    Study(invent(10, :steady), 12).pairs.filter(pair => (pair.raised.case.increase else 0) >= 20)
  rent = pairs.sum(pair => F64(pair.raised.case.rent)) / F64(pairs.size) / 100.0
  expect values_drawn(tab, ".income", ".line.raised")[0].is_near(rent, 0.02)
}

test "each dot is on its own line, at the month that's being read" {
  tab = open_tab("/")
  tab.press_in("Move-outs: month to read", "left")
  expected = audit(through: 11)
  expect value_marked(tab, ".empty_weeks", ".dot.raised").is_near(expected.raised.empty_weeks, 0.01)
  expect value_marked(tab, ".empty_weeks", ".dot.unchanged")
    .is_near(expected.unchanged.empty_weeks, 0.01)
  expect value_marked(tab, ".payback", ".dot").is_near(expected.gain(), 0.05)
  expect tab.texts(css(".running strong")) == ["+{money(expected.gain())}"]
}
