// What the page should show, where the tests of several subjects expect the same.
import test_tabs { BrowserTab, css }
import ../audit { Audit, money }
import ./visit { text_of }

pub fn expect_answer(tab: BrowserTab, expected: Audit, months: Int) {
  answer = tab.texts(css(".explanation"))[0]
  gap = "{money(expected.gain())} {if expected.gain() > 0.0 { "more" } else { "less" }}"
  expect answer.starts_with(
    "Over {months} months, the average unit whose rent went up brought in {gap} "
  )
  expect answer.contains(", give or take {money(expected.margin)}. ")
  extra = 100.0 * (expected.raised.moved_out - expected.unchanged.moved_out)
  ending = match expected.clear_from {
    none => ""
    some(1) => " The gain was clear of its margin from the first month."
    some(month) => " The gain was clear of its margin from month {month}."
  }

  expect answer.ends_with(
    "For every 100 increases, {extra.to_fixed(0)} more tenants moved out.{ending}"
  )
}

// This is what `special_example` comes to.
pub fn expect_ames_with_cruz(tab: BrowserTab) {
  expect text_of(tab, ".tenant span") == "Ames, 10×10 #A1 | Cruz, 10×10 #A3"
  expect text_of(tab, ".earned") == "$1,188 | $736"
  expect text_of(tab, ".running") == "+$452 by month 12"
  expect text_of(tab, ".tally dd") == "2 | −1 | 0 | 0 | 1"
  tab.click("Left out (1)")
  expect text_of(tab, "tbody tr > *") == "Diaz, 5×5 #B1 | Mar 2024 | 12 | 10% | No suitable match"
}
