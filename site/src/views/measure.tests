import random
import test_tabs { BrowserTab, css, open_tab }
import ../audit { audit, money }
import ../invent { invent }
import ../study { Study }
import ./drawings { value_marked, values_drawn }

with test_tabs

test "each measure is read off for both groups, at the month that the keys choose" {
  tab = open_tab("/?unit=studio&low=15&months=18")
  presses = each(0, 3)
  for _ in 0..presses { tab.press_in("Income: month to read", "left") }
  month = 18 - presses
  expected = audit(months: 18, unit_type: :studio, low: 15, through: month)
  sides = [expected.raised, expected.unchanged]

  expect tab.is_visible("Tenants gone by month {month}")
  expect tab.texts(css(".move_outs .reading"))
    == sides.map(side => "{(100.0 * side.moved_out).to_fixed(0)}%")
  expect tab.texts(css(".empty_weeks .reading")) == sides.map(side => side.empty_weeks.to_fixed(1))
  expect tab.texts(css(".income .reading")) == sides.map(side => money(side.income))

  pairs = F64(expected.pairs)
  gone = (pairs * expected.raised.moved_out).to_fixed(0)
  weeks = (pairs * expected.raised.empty_weeks).round().to_int_clamped()
  before = audit(months: 18, unit_type: :studio, low: 15, through: month - 1)
  expect tab.texts(css(".raised .note")) == [
    "{gone} of {expected.pairs}",
    "{weeks.with_commas()} in all",
    "{money(expected.raised.income - before.raised.income)} that month",
  ]
}

test "each line is drawn from its own group's figures" {
  tab = open_tab("/?low=20")
  (second, third) = (audit(low: 20, through: 2), audit(low: 20, through: 3))
  for (line, before, after) in [
    (".line.raised", second.raised, third.raised),
    (".line.unchanged", second.unchanged, third.unchanged),
  ] {
    expect values_drawn(tab, ".move_outs", line).size == 13
    expect values_drawn(tab, ".move_outs", line)[3].is_near(100.0 * after.moved_out, 0.02)
    expect values_drawn(tab, ".empty_weeks", line)[3].is_near(after.empty_weeks, 0.02)
    expect values_drawn(tab, ".income", line)[3].is_near(after.income - before.income, 0.02)
  }
}

test "pointing at one chart reads that month in the others, until the pointer leaves" {
  tab = open_tab("/")
  box = tab.bounding_box(css(".income .area"))
  tab.point_at(css(".income .area"), box.width / 4.0, 20.0)
  expect tab.is_visible("Tenants gone by month 3")
  tab.hover(css("h1"))
  expect tab.is_visible("Tenants gone by month 12")
}

test "the cursor stays inside the months that are followed" {
  tab = open_tab("/?months=6")
  tab.press_in("Income: month to read", "right")
  expect tab.is_visible("Tenants gone by month 6")
  for _ in 0..7 { tab.press("left") }
  expect tab.is_visible("Tenants gone by month 1")
}

test "the income lines start from the rent before the review" {
  tab = open_tab("/?low=20")
  pairs =
    Study(invent(10, :steady), 12).pairs.filter(pair => (pair.raised.case.increase else 0) >= 20)
  rent = pairs.sum(pair => F64(pair.raised.case.rent)) / F64(pairs.size) / 100.0
  expect values_drawn(tab, ".income", ".line.raised")[0].is_near(rent, 0.02)
}

test "each dot is on its own line, at the month that's being read" {
  tab = open_tab("/")
  tab.press_in("Move-outs: month to read", "left")
  expected = audit(through: 11)
  expect value_marked(tab, ".empty_weeks", ".dot.raised").is_near(expected.raised.empty_weeks, 0.01)
  expect value_marked(tab, ".empty_weeks", ".dot.unchanged")
    .is_near(expected.unchanged.empty_weeks, 0.01)
  expect value_marked(tab, ".payback", ".dot").is_near(expected.gain(), 0.05)
  expect tab.texts(css(".running strong")) == ["+{money(expected.gain())}"]
}

test "clicking one chart and then another still reads the month under the pointer" {
  tab = open_tab("/")
  tab.click(css(".income .area"))
  expect tab.is_visible("Tenants gone by month 6")
  tab.click(css(".move_outs .area"))
  expect tab.is_visible("Tenants gone by month 6")
}

type Move = point(Measure) | click(Measure) | leave | left_key(Measure)

fn random_moves(count: Size) -> List<Move> {
  var rng = random.new(1)
  List.filled_by(count, _ => {
    measure = Measure.all[rng.below(3)]
    [Move.point(measure), :click(measure), :leave, :left_key(measure)][rng.below(4)]
  })
}

// Each chart is pointed at in a month of its own, which this returns.
fn point_into(tab: BrowserTab, measure: Measure) -> Int {
  (area, month) = (css(".{measure.name} .area"), 3 * (Int(measure) + 1))
  tab.point_at(area, tab.bounding_box(area).width * F64(month) / 12.0, 20.0)
  month
}

test "the pointer and the keys can be mixed, and neither clears the other's month" {
  set_time_limit(120s)
  tab = open_tab("/")
  var under_pointer: Int? = none, by_keys = 12, focused: Measure? = none
  for move in random_moves(150) {
    if move is :click(measure) | :left_key(measure) and focused != measure {
      (focused, by_keys) = (measure, 12)
    }

    match move {
      :point(measure) => under_pointer = point_into(tab, measure)
      :click(measure) => {
        under_pointer = point_into(tab, measure)
        tab.pointer_down()
        tab.pointer_up()
      }
      :leave => {
        tab.hover(css("h1"))
        under_pointer = none
      }
      :left_key(measure) => {
        tab.press_in("{measure.title}: month to read", "left")
        (under_pointer, by_keys) = (none, max(1, (under_pointer else by_keys) - 1))
      }
    }

    expect tab.is_visible("Tenants gone by month {under_pointer else by_keys}")
  }
}
