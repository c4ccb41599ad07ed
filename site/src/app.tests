import test_tabs { BrowserTab, css, open_tab }
import ./audit { audit }
import ./views/expected { expect_answer }

with test_tabs

test "the page opens on an answer for all increases" {
  tab = open_tab("/")
  expect tab.is_visible("All increases, on every type of unit")
  expect_answer(tab, audit(), 12)
}

test "the answer follows the months and the market, and outlasts a reload" {
  tab = open_tab("/")
  tab.click("24")
  expect_answer(tab, audit(months: 24), 24)
  tab.click("Slack")
  tab.reload()
  expect_answer(tab, audit(market: :slack, months: 24), 24)
  expect tab.texts(css(".choice [aria-pressed=true]")) == ["24", "Slack"]
}

test "another facility has other figures, and an address of its own" {
  tab = open_tab("/")
  first = tab.screen()
  tab.click("Invent another facility")
  expect tab.screen() != first
  expect open_tab(tab.address()).screen() == tab.screen()
}

test "Back returns to the facility that another has replaced" {
  tab = open_tab("/?months=18")
  tab.click("Invent another facility")
  tab.click("10×20 Garage")
  before = tab.screen()
  tab.click("Invent another facility")
  after = tab.screen()
  expect after != before
  expect tab.is_visible("All increases, on 10×20 units")
  expect tab.texts(css(".choice [aria-pressed=true]")) == ["18", "Steady"]
  expect tab.is_focused("Invent another facility")

  tab.back()
  expect tab.screen() == before
  tab.forward()
  expect tab.screen() == after
}

test "an address that was written by hand is made sense of" {
  tab = open_tab("/?low=99&high=12&months=7&unit=shed&seed=-4")
  expect tab.is_visible("Increases of 12–30%, on every type of unit")
  expect_answer(tab, audit(seed: -4, low: 12), 12)
}

test "the largest numbers in an address are made sense of" {
  seed = each(9_007_199_254_740_991, -9_007_199_254_740_991, Int.max_value(), Int.min_value())
  tab = open_tab("/?seed={seed}&low={seed}&high={-1 - seed}")
  expect tab.is_visible("All increases, on every type of unit")
  expect_answer(tab, audit(seed: seed), 12)
}

test "a selection with no pairs says so, and draws no charts" {
  tab = open_tab("/?seed=25&unit=locker&high=1")
  expect tab.is_visible("Nothing to compare.") and tab.is_visible("No pairs are selected.")
  expect tab.count(css(".chart")) == 0
  tab.click("All sizes")
  expect tab.count(css(".chart")) == 4
}

test "/index.html shows the dashboard, and Back returns to its figures" {
  tab = open_tab("/index.html?unit=garage&low=23&high=30")
  expect tab.is_visible("No, not within 12 months.") and tab.is_visible("Pairs (97)")
  expect tab.texts(css(".scales dd")) == ["+$253", "−$550"]
  before = tab.screen()
  tab.click("Invent another facility")
  expect tab.screen() != before and tab.is_visible("Increases of 23–30%, on 10×20 units")
  tab.back()
  expect tab.screen() == before
}

test "/index.html is the same page as /, whatever is chosen in the address or after it" {
  set_time_limit(120s)
  query = each(
    "",
    "?seed=7&market=slack&months=18&unit=studio&low=5&high=21",
    "?low=99&high=12&months=7&unit=a%26b&seed=-4&from=mail#top",
  )
  (home, index) = (open_tab("/{query.cut('#').0}"), open_tab("/index.html{query}"))
  expect index.screen() == home.screen()
  for control in ["5×5 Locker", "24", "Tight"] {
    for tab in [home, index] { tab.click(control) }
    expect index.screen() == home.screen()
  }

  for tab in [home, index] {
    tab.type("Smallest increase", "15")
    tab.reload()
  }

  expect index.screen() == home.screen() and index.value("Smallest increase") == "15"
}

test "Back leaves /index.html in one step" {
  tab = open_tab("/nowhere")
  tab.visit("/index.html")
  expect tab.is_visible("Yes, from month 8.")
  tab.back()
  expect tab.address() == "/nowhere"
}

test "a wrong address leads back to the dashboard" {
  tab = open_tab(each("/nowhere", "/index.htm", "/nowhere/index.html", "/index.html/nowhere"))
  expect tab.is_visible("This unit is empty.")
  tab.click("Go to the dashboard")
  expect tab.is_visible("Did the rent rise pay?")
}

test "the page fits a phone, a tablet and a laptop" {
  tab = open_tab("/?months=24")
  tab.resize(each(340, 768, 1024), 800)
  expect not tab.overflows_horizontally(css("html"))
}

test "clicking about at random breaks nothing" {
  set_time_limit(120s)
  open_tab("/").run_random_steps(40)
}

fn focused_tip(tab: BrowserTab) -> Text? {
  if tab.count(css("[data-tip]:focus")) == 0 { return none }
  tab.attribute(css(":focus"), "data-tip")
}

// This goes through the whole page by Tab, and along each row of tips by the right arrow.
test "every tooltip on the page can be reached by keyboard" {
  set_time_limit(120s)
  tab = open_tab("/?unit=locker&high=1&months={each(6, 24)}")
  var reached = 0
  for _ in 0..90 {
    tab.press("tab")
    if tab.is_focused("Rows per page") { break }
    var last: Text? = none
    while focused_tip(tab) != last {
      last = focused_tip(tab)
      reached += 1
      tab.press("right")
    }
  }

  expect reached == tab.count(css("[data-tip]")) and reached > 0
}
