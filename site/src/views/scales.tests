import test_tabs { BrowserTab, css, open_tab }
import ../audit { audit, money }
import ../units { UnitType }

with test_tabs

// The beam turns clockwise when the vacancy, on the right, is heavier.
fn tips_toward_rent(tab: BrowserTab) -> Bool {
  (tab.attribute(css(".beam"), "style") else panic("the beam has no angle")).contains("rotate: -")
}

test "the scales weigh extra rent against extra vacancy" {
  (unit_type, pays) = each((UnitType.locker, true), (UnitType.garage, false))
  tab = open_tab("/?unit={unit_type.name}&low=20")
  expected = audit(unit_type: unit_type, low: 20)
  vacancy = (expected.raised.empty_cost - expected.unchanged.empty_cost).round()
  rent = expected.gain().round() + vacancy
  expect tab.texts(css(".scales dd")) == ["+{money(rent)}", "−{money(vacancy)}"]
  expect tab.texts(css(".scales dt")) == ["Extra rent while occupied", "Lost to empty weeks"]
  expect tips_toward_rent(tab) == pays
  expect (tab.count(css(".coin")) > tab.count(css(".vacancy"))) == pays
}

test "the heavier pan hangs lower" {
  tab = open_tab("/?unit=locker")
  [rent, vacancy] = tab.bounding_boxes(css(".pan path")) else panic("there are two pans")
  expect rent.x < vacancy.x and rent.y > vacancy.y
}
