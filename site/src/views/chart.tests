// Which month the four charts read, as the mouse, the keys and fingers choose it.
import random
import test_tabs { BrowserTab, css, open_tab }
import ./fingers { point_in, swipe }
import ./visit { choose_file, open_on_phone }

with test_tabs

const sample: [u8] = embed "../sample.csv"

fn x_in(tab: BrowserTab, chart: Str, month: Int) -> F64 {
  point_in(tab, "{chart} .area", F64(month) / 12.0).0
}

fn point(tab: BrowserTab, chart: Str, month: Int) {
  tab.point_at(css("{chart} .area"), x_in(tab, chart, month), 20.0)
}

fn touch(tab: BrowserTab, chart: Str, month: Int, finger: Int = 1) {
  tab.finger_down(css("{chart} .area"), x_in(tab, chart, month), 60.0, finger: finger)
}

fn tap(tab: BrowserTab, chart: Str, month: Int) {
  touch(tab, chart, month)
  tab.finger_up()
}

fn slide(tab: BrowserTab, chart: Str, from: Int, to: Int) {
  touch(tab, chart, from)
  tab.finger_move(css("{chart} .area"), x_in(tab, chart, to), 60.0)
  tab.finger_up()
}

// With no month chosen, the four charts read the last one, and have no cursor.
fn expect_month(tab: BrowserTab, chosen: Int?) {
  month = chosen else 12
  readings = tab.texts(css(".measures hgroup p, .running"))
  expect readings.count(reading => "{reading},".contains("by month {month},")) == 4
  expect tab.is_visible("Tenants gone by month {month}")
  expect tab.count(css(".cursor")) == if chosen is none { 0 } else { 4 }
}

test "pointing at one chart reads that month in the others, until the pointer leaves" {
  tab = open_tab("/")
  point(tab, ".income", 3)
  expect tab.is_visible("Tenants gone by month 3")
  tab.hover(css("h1"))
  expect tab.is_visible("Tenants gone by month 12")
}

test "the cursor stays inside the months that are followed" {
  tab = open_tab("/?months=6")
  tab.press_in("Income: month to read", "right")
  expect tab.is_visible("Tenants gone by month 6")
  for _ in 0..7 { tab.press("left") }
  expect tab.is_visible("Tenants gone by month 1")
}

test "clicking one chart and then another still reads the month under the pointer" {
  tab = open_tab("/")
  tab.click(css(".income .area"))
  expect tab.is_visible("Tenants gone by month 6")
  tab.click(css(".move_outs .area"))
  expect tab.is_visible("Tenants gone by month 6")
}

test "a tap keeps its month, and the arrow keys go on from it" {
  tab = open_on_phone()
  tap(tab, ".payback", 4)
  expect tab.texts(css(".running")) == ["−$19 by month 4, give or take $10"]
  expect tab.attribute(css(".income .cursor"), "style") == "left: 33.33%;"
  expect_month(tab, 4)
  tab.press("right")
  expect tab.texts(css(".running")) == ["−$15 by month 5, give or take $12"]
}

test "scrolling leaves the tapped month, and a tap outside the charts clears it" {
  tab = open_on_phone()
  tap(tab, ".payback", 4)
  swipe(tab, ".payback .area", 10.0 / 12.0, 0.0, -70.0)
  expect_month(tab, 4)
  swipe(tab, ".payback h2", 0.05, 0.0, -70.0)
  expect_month(tab, 4)
  tab.tap(css(".answer h2"))
  expect tab.texts(css(".running")) == ["+$42 by month 12, give or take $23"]
  expect_month(tab, none)
}

test "a slide keeps the month where the finger lifts, even past the chart's edge" {
  tab = open_on_phone()
  (to, month) = each((7, 7), (-1, 1))
  slide(tab, ".income", 3, to)
  expect_month(tab, month)
  tab.press("right")
  expect_month(tab, month + 1)
}

test "the page's margin and a disabled button count as outside the charts" {
  tab = open_on_phone()
  uses_keys = each(false, true)

  // A test can't aim at "All sizes" while it's disabled, so this aims at the end of its row.
  for row in [".masthead", "[aria-label='Size of increase'] .picker-title"] {
    tap(tab, ".payback", 4)
    if uses_keys { tab.press("right") }
    tab.finger_down(css(row), tab.bounding_box(css(row)).width - 6.0, 10.0)
    tab.finger_up()
    expect_month(tab, none)
  }
}

test "a press outside the charts is a tap if it lifts within 15 pixels, wherever it has been" {
  tab = open_on_phone()
  tap(tab, ".payback", 4)
  (end, month) = each((55.0, none), (56.0, some(4)))
  tab.finger_down(css(".bars"), 40.0, 40.0)
  for x in [200.0, end] { tab.finger_move(css(".bars"), x, 40.0) }
  tab.finger_up()
  expect_month(tab, month)
}

test "the tapped month outlasts a drag on the bars, and a key in another control" {
  tab = open_on_phone()
  tap(tab, ".payback", 9)
  tab.finger_down(css(".bars"), 40.0, 40.0)
  tab.finger_move(css(".bars"), 200.0, 40.0)
  tab.finger_up()
  expect not tab.is_disabled("All sizes")
  expect_month(tab, 9)
  tab.press_in("24", "enter")
  expect_month(tab, 9)
  tab.press_in("6", "enter")
  expect_month(tab, 6)
}

test "of two fingers, the last to lift is kept, and one that's canceled changes nothing" {
  tab = open_on_phone()
  touch(tab, ".payback", 3)
  expect_month(tab, 3)
  touch(tab, ".payback", 9, finger: 2)
  tab.finger_up(finger: 2)
  lifts = each(true, false)
  if lifts { tab.finger_up() } else { tab.cancel_touch() }
  expect_month(tab, if lifts { 3 } else { 9 })
}

type Move =
  | tap
  | slide
  | canceled_touch
  | tap_outside
  | point
  | click
  | leave
  | left_key
  | focus_elsewhere

type Chooser = finger | mouse | keys

// A mix is its moves, its charts and its length. A finger ends every other month, so the second has
// none, and the mouse and the keys meet more often.
const mixes: List<(List<Move>, List<Text>, Int)> = [
  (Move.all, [".income", ".payback"], 180),
  ([:point, :click, :leave, :left_key], [".move_outs", ".empty_weeks", ".income"], 150),
]

test "fingers, the mouse and the keys can be mixed, and the latest choice is read" {
  set_time_limit(240s)
  (moves, charts, steps) = each(mixes)
  tab = open_tab("/")
  tab.resize(1280, 1100)
  var rng = random.new(1), choices = List<(Chooser, Int)>(), focused = ""
  for _ in 0..steps {
    move = moves[rng.below(moves.size)]
    chart = charts[rng.below(charts.size)][..]
    month = 1 + rng.below(11)

    // The keys' month lasts only while their chart has the focus.
    if move is not :canceled_touch | :point | :leave {
      next = if move is :tap_outside | :focus_elsewhere { "" } else { chart }
      if next != focused { choices.retain(choice => choice.0 != :keys) }
      focused = next
    }

    match move {
      :tap | :slide => {
        if move == :tap {
          tap(tab, chart, month)
        } else {
          slide(tab, chart, 1 + (month + 4) % 11, month)
        }

        choices = [(:finger, month)]
      }
      :canceled_touch => {
        touch(tab, chart, month)
        expect_month(tab, month)
        tab.cancel_touch()
      }
      :tap_outside => {
        tab.tap(css(".answer h2"))
        choices.retain(choice => choice.0 == :mouse)
      }
      :point | :click => {
        point(tab, chart, month)
        if move == :click {
          tab.pointer_down()
          tab.pointer_up()
        }

        choices = choices.filter(choice => choice.0 == :keys) + [(Chooser.mouse, month)]
      }
      :leave => {
        tab.hover(css("h1"))
        choices.retain(choice => choice.0 != :mouse)
      }
      :left_key => {
        tab.press_in(css("{chart} .area"), "left")
        choices = [(:keys, max(1, (choices.last()?.1 else 12) - 1))]
      }
      :focus_elsewhere => tab.focus("Invent another facility")
    }

    expect_month(tab, choices.last()?.1)
  }
}

fn open_sample() -> BrowserTab {
  tab = open_tab("/")
  tab.resize(1280, 1100)
  choose_file(tab, sample)
  tab
}

test "a month that the keys chose ends when a selection with no pairs hides the charts" {
  tab = open_sample()
  tab.click(css(".move_outs .area"))
  tab.hover(css("h1"))
  for _ in 0..8 { tab.press("left") }
  expect_month(tab, 4)
  tab.click(css(".bar:last-child"))
  expect tab.is_visible("Nothing to compare.")
  tab.click("All sizes")
  expect tab.texts(css(".running")) == ["+$4 by month 12"]
  expect_month(tab, none)
  tab.click("Close the file")
  expect tab.texts(css(".running")) == ["+$42 by month 12, give or take $23"]
}

test "a month that the mouse is resting on ends when a selection with no pairs hides the charts" {
  tab = open_sample()
  tab.focus("Smallest increase")
  point(tab, ".income", 3)
  expect_month(tab, 3)
  tab.press("end")
  expect tab.is_visible("Nothing to compare.")
  tab.hover(css("h1"))
  tab.press("home")
  expect tab.texts(css(".running")) == ["+$4 by month 12"]
  expect_month(tab, none)
}

type Reading = by_mouse | by_keys | finger_held | finger_lifted
type Hiding = by_back | by_bars | by_slider

// This facility has no pairs of lockers at 1%.
const no_pairs = "/?seed=25&unit=locker&high=1"

// Hides the charts and brings them back. Meanwhile, whatever was on them moves off.
fn hide_and_show(tab: BrowserTab, hiding: Hiding, is_finger_held: Bool) {
  match hiding {
    :by_back => tab.back()
    :by_bars => tab.finger_down(css(".bars"), 2.0, 40.0, finger: 2)
    :by_slider => tab.type("Largest increase", "1")
  }

  expect tab.count(css(".chart")) == 0
  tab.hover(css("h1"))
  if is_finger_held { tab.finger_up() }
  match hiding {
    :by_back => tab.forward()
    :by_bars => {
      tab.finger_move(css(".bars"), 320.0, 40.0, finger: 2)
      tab.finger_up(finger: 2)
    }
    :by_slider => tab.type("Largest increase", "30")
  }
}

test "only a lifted finger's month outlasts the charts, however it was chosen and they went" {
  set_time_limit(240s)
  (reading, hiding) = (each(Reading.all), each(Hiding.all))
  tab = open_tab(no_pairs)
  tab.resize(1280, 1100)
  if hiding == :by_back { tab.click("Invent another facility") }
  tab.click("All sizes")
  for chart in [".income", ".payback"] {
    area = css("{chart} .area")
    match reading {
      :by_mouse => point(tab, chart, 11)
      :by_keys => tab.press_in(area, "left")
      :finger_held => {
        // It slides, so that lifting it isn't a tap on whatever has taken the chart's place.
        touch(tab, chart, 7)
        tab.finger_move(area, x_in(tab, chart, 11), 60.0)
      }
      :finger_lifted => tap(tab, chart, 11)
    }

    expect_month(tab, 11)
    hide_and_show(tab, hiding, reading == :finger_held)
    expect_month(tab, if reading == :finger_lifted { 11 } else { none })
  }
}
