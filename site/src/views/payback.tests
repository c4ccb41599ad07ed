import test_tabs { css, open_tab }
import ../audit { audit, money }
import ./drawings { values_drawn }

with test_tabs

test "the line is the running gain, and the flag and headline say when it last crosses zero" {
  tab = open_tab("/?unit=closet&low=15")
  gains = List.filled_by(13, month => audit(unit_type: :closet, low: 15, through: month).gain())
  drawn = values_drawn(tab, ".payback", ".verdict-paid .line")
  for month, gain in gains { expect drawn[month].is_near(gain, 0.05) }

  ahead = 1 + (gains.find_last_where(gain => gain <= 0.0) else 0)
  expect 1 < ahead < 12
  expect tab.is_visible("Ahead from month {ahead}") and tab.is_visible("Yes, from month {ahead}.")
  expect tab.attribute(css(".flag"), "style") == "left: {x_of(ahead, 12)}%;"
  expect tab.texts(css(".running strong")) == ["+{money(gains[12])}"]
}

test "the band is as wide as the margin that the answer gives" {
  tab = open_tab("/?unit=closet&low=15")
  band = values_drawn(tab, ".payback", ".margin")
  margin = money((band[12] - band[13]) / 2.0)
  expect tab.has_text(css(".running"), "by month 12, give or take {margin}")
  expect tab.has_text(css(".explanation"), "give or take {margin}.")
}

test "an earlier month is read with its own margin" {
  tab = open_tab("/?unit=closet&low=15")
  for _ in 0..8 { tab.press_in("Running gain: month to read", "left") }
  margin = audit(unit_type: :closet, low: 15, through: 4).margin
  expect tab.has_text(css(".running"), "by month 4, give or take {money(margin)}")
  band = values_drawn(tab, ".payback", ".margin")
  expect ((band[4] - band[21]) / 2.0).is_near(margin, 0.05)
}

test "increases that lost have no flag" {
  tab = open_tab("/?unit=garage&low=23")
  expect tab.is_visible("No, not within 12 months.")
  expect tab.count(css(".flag")) == 0
  expect tab.texts(css(".running strong"))
    == ["−{money(audit(unit_type: :garage, low: 23).gain())}"]
}

test "a selection that's too small for a verdict is drawn without a margin of error" {
  tab = open_tab("/?unit=garage&high=2")
  expect tab.is_visible("Too few pairs to say.")
  expect tab.count(css(".payback .margin")) == 0 and not tab.is_visible("Margin of error (95%)")
  drawn = values_drawn(tab, ".payback", ".verdict-paid .line")
  expect drawn[12].is_near(audit(unit_type: :garage, high: 2).gain(), 0.05)

  tab.click("All sizes")
  expect tab.count(css(".payback .margin")) == 1 and tab.is_visible("Margin of error (95%)")
}
