import test_tabs { BrowserTab, css, open_tab }
import ./audit { Audit, audit, money }

with test_tabs

fn expect_answer(tab: BrowserTab, expected: Audit, months: Int) {
  answer = tab.texts(css(".explanation"))[0]
  gap = "{money(expected.gain())} {if expected.gain() > 0.0 { "more" } else { "less" }}"
  expect answer.starts_with(
    "Over {months} months, the average unit whose rent went up brought in {gap} "
  )
  extra = 100.0 * (expected.raised.moved_out - expected.unchanged.moved_out)
  expect answer.ends_with("For every 100 increases, {extra.to_fixed(0)} more tenants moved out.")
}

test "the page opens on an answer for all increases" {
  tab = open_tab("/")
  expect tab.is_visible("All increases, on every type of unit")
  expect_answer(tab, audit(), 12)
}

test "the answer follows the months and the market, and outlasts a reload" {
  tab = open_tab("/")
  tab.click("24")
  expect_answer(tab, audit(months: 24), 24)
  tab.click("Slack")
  tab.reload()
  expect_answer(tab, audit(market: :slack, months: 24), 24)
  expect tab.texts(css(".choice [aria-pressed=true]")) == ["24", "Slack"]
}

test "another facility has other figures, and an address of its own" {
  tab = open_tab("/")
  first = tab.screen()
  tab.click("Invent another facility")
  expect tab.screen() != first
  expect open_tab(tab.address()).screen() == tab.screen()
}
