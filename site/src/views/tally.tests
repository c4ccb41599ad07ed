import test_tabs { css, open_tab }
import ../audit { audit, increases }

with test_tabs

test "increases that are left out are counted" {
  tab = open_tab("/?unit=room&low=5&high=12")
  all = increases(:room, 5, 12)
  too_recent = increases(:room, 5, 12, from_month: 2026 * 12 + 1)
  paired = audit(unit_type: :room, low: 5, high: 12).pairs
  expect tab.texts(css(".tally dd"))
    == ["{all}", "−{all - too_recent - paired}", "−{too_recent}", "{paired}"]
}
