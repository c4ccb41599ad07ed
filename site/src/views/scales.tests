import test_tabs { BrowserTab, css, open_tab }
import ../audit { audit, money }
import ../files { next_tenant, one_pair }
import ../units { UnitType }
import ./visit { tab_with, text_of }

with test_tabs

// The beam turns clockwise when the vacancy, on the right, is heavier.
fn beam_degrees(tab: BrowserTab) -> F64 {
  style = tab.attribute(css(".beam"), "style") else panic("the beam has no style")
  style.replace("rotate: ", "").replace("deg;", "").to_float() else panic("{style} isn't an angle")
}

test "the scales weigh extra rent against extra vacancy" {
  (unit_type, pays) = each((UnitType.locker, true), (UnitType.garage, false))
  tab = open_tab("/?unit={unit_type.name}&low=20")
  expected = audit(unit_type: unit_type, low: 20)
  vacancy = (expected.raised.empty_cost - expected.unchanged.empty_cost).round()
  rent = expected.gain().round() + vacancy
  expect tab.texts(css(".scales dd")) == ["+{money(rent)}", "−{money(vacancy)}"]
  expect tab.texts(css(".scales dt")) == ["Extra rent while occupied", "Lost to empty weeks"]
  expect (beam_degrees(tab) < 0.0) == pays
  expect (tab.count(css(".coin")) > tab.count(css(".vacancy"))) == pays
}

test "the heavier pan hangs lower" {
  tab = open_tab("/?unit=locker")
  [rent, vacancy] = tab.bounding_boxes(css(".pan path")) else panic("there are two pans")
  expect rent.x < vacancy.x and rent.y > vacancy.y
}

test "without a verdict the scales are level and muted, and keep their amounts" {
  (address, headline, amounts) = each(
    ("/?unit=room&high=1", "Too few pairs to say.", "+$25 and +$13"),
    ("/?unit=closet&low=20&high=22", "Too close to call.", "+$156 and −$49"),
    ("/?seed=25&unit=locker&high=1", "Nothing to compare.", "$0 and $0"),
  )
  tab = open_tab(address)
  expect tab.is_visible(headline) and tab.texts(css(".scales dd")).join(" and ") == amounts
  expect beam_degrees(tab) == 0.0 and tab.is_visible(css(".scales.undecided"))
  [rent, vacancy] = tab.bounding_boxes(css(".pan path")) else panic("there are two pans")
  expect rent.y == vacancy.y
}

// The angles are 14 degrees times the square roots of 42 / 228 and of 297 / 803.
test "with a verdict the beam tips by how uneven the amounts are" {
  (address, headline, amounts, degrees) = each(
    ("/", "Yes, from month 8.", "+$135 and −$93", -6.009),
    ("/?unit=garage&low=23&high=30", "No, not within 12 months.", "+$253 and −$550", 8.514),
  )
  tab = open_tab(address)
  expect tab.is_visible(headline) and tab.texts(css(".scales dd")).join(" and ") == amounts
  expect beam_degrees(tab).is_near(degrees, 0.001) and not tab.is_visible(css(".scales.undecided"))
}

test "an amount that goes the other way has other words, and a next tenant's rent is in it" {
  (text, gain, amounts) = each(
    (Text(one_pair), "+$720", "Extra rent while occupied | +$120 | Saved on empty weeks | +$600"),
    (
      "{one_pair}\n{next_tenant}",
      "−$180",
      "Less rent while occupied | −$180 | Saved on empty weeks | $0",
    ),
  )
  tab = tab_with(text)
  expect tab.is_visible("Pairs (1)") and text_of(tab, ".running") == "{gain} by month 12"
  expect text_of(tab, ".scales dt, .scales dd") == amounts
}
