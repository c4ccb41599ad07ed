// Choosing sizes of increase, on the bars and on the slider.
import test_tabs { BrowserTab, css, open_tab, wait }
import ../audit { audit, increases }
import ./expected { expect_answer }
import ./fingers { point_in, swipe }
import ./visit { open_on_phone }

with test_tabs

// The selection, as the heading, the two thumbs and the address have it.
fn chosen(tab: BrowserTab) -> Text {
  thumbs = "{tab.value("Smallest increase")} to {tab.value("Largest increase")}"
  "{tab.texts(css("output"))[0]}, {thumbs}, {tab.address()}"
}

// Moves the pointer to the middle of one size's bar.
fn point_at_size(tab: BrowserTab, percent: Int) {
  tab.point_at(css(".bars"), point_in(tab, ".bars", (F64(percent) - 0.5) / 30.0).0, 40.0)
}

fn brush(tab: BrowserTab, from: Int, to: Int) {
  point_at_size(tab, from)
  tab.pointer_down()
  point_at_size(tab, to)
  tab.pointer_up()
}

fn band_shown(tab: BrowserTab) -> Text { tab.texts(css("output"))[0] }

// With 10–20% selected, the left thumb is this far across the slider.
const left_thumb = 0.31

test "each bar is as tall as its share of the unit type's increases" {
  tab = open_tab("/?unit=room")
  wait(1s)
  heights = tab.bounding_boxes(css(".bar .paired")).map(box => box.height)
  left_out = tab.bounding_boxes(css(".bar .left-out")).map(box => box.height)
  pixels_each = heights[9] / F64(audit(unit_type: :room, low: 10, high: 10).pairs)
  for percent in [5, 10, 25] {
    height = heights[percent - 1] + left_out[percent - 1]
    expect height.is_near(pixels_each * F64(increases(:room, percent, percent)), 0.5)
  }
}

test "brushing chooses a range, which can then be slid or cleared" {
  tab = open_tab("/")
  brush(tab, 14, 8)
  expect_answer(tab, audit(low: 8, high: 14), 12)
  expect tab.value("Smallest increase") == "8" and tab.value("Largest increase") == "14"
  expect tab.count(css(".bar.chosen")) == 7

  // The pointer is up, so this does nothing.
  point_at_size(tab, 25)
  expect band_shown(tab) == "8–14%"

  brush(tab, 10, 35)
  expect band_shown(tab) == "24–30%"
  tab.click("All sizes")
  expect band_shown(tab) == "1–30%"
}

test "the slider sets the range, by typing or by its keys" {
  tab = open_tab("/")
  tab.type("Smallest increase", "21")
  tab.press_in("Largest increase", "left")
  expect tab.is_visible("Increases of 21–29%, on every type of unit")
  expect_answer(tab, audit(low: 21, high: 29), 12)
}

test "a second finger doesn't disturb a drag" {
  tab = open_tab("/")
  tab.finger_down(css(".bars"), 2.0, 40.0)
  tab.finger_down(css(".bars"), 150.0, 40.0, finger: 2)
  tab.finger_move(css(".bars"), 200.0, 40.0, finger: 2)
  expect band_shown(tab) == "1%"
}

test "a palm that brushes the bars doesn't undo a drag" {
  tab = open_tab("/")
  point_at_size(tab, 5)
  tab.pointer_down()
  point_at_size(tab, 10)
  tab.finger_down(css(".bars"), 200.0, 40.0)
  tab.cancel_touch()
  expect band_shown(tab) == "5–10%"
}

type Ending = held | lifted | canceled

test "a drag comes out the same whatever another pointer does meanwhile" {
  set_time_limit(120s)
  tab = open_tab("/?low=20&high=25")
  (from, halfway, finished) = each((5, "5–10%", "5–12%"), (21, "9–14%", "11–16%"))
  point_at_size(tab, from)
  tab.pointer_down()
  point_at_size(tab, 10)

  tab.finger_down(css(".bars"), 200.0, 40.0)
  if each(false, true) { tab.finger_move(css(".bars"), 240.0, 40.0) }
  match each(Ending.all) {
    :held => {}
    :lifted => tab.finger_up()
    :canceled => tab.cancel_touch()
  }

  expect band_shown(tab) == halfway
  point_at_size(tab, 12)
  tab.pointer_up()
  point_at_size(tab, 2)
  expect band_shown(tab) == finished
}

test "a touch that's taken over for scrolling leaves the range as it was" {
  tab = open_tab("/?low=20&high=25")
  tab.finger_down(css(".bars"), 2.0, 40.0)
  expect band_shown(tab) == "1%"
  tab.cancel_touch()
  expect band_shown(tab) == "20–25%"
}

test "a scroll that begins on the slider's track changes nothing" {
  tab = open_on_phone()
  swipe(tab, ".thumbs", each(0.3, 0.6), 0.0, -200.0)
  expect chosen(tab) == "1–30%, 1 to 30, /" and tab.is_visible("Yes, from month 8.")
}

test "a scroll that begins on a thumb changes nothing, even if it drifts" {
  tab = open_on_phone("/?low=10&high=20")
  swipe(tab, ".thumbs", left_thumb, each(12.0, 200.0), -200.0)
  expect chosen(tab) == "10–20%, 10 to 20, /?low=10&high=20"
}

test "a tap on the slider chooses, and so do the keys and the mouse, even just after a scroll" {
  tab = open_on_phone()
  (x, y) = point_in(tab, ".thumbs", 0.3)
  swipe(tab, ".thumbs", 0.6, 0.0, -200.0)
  tab.finger_down(css(".thumbs"), x, y)
  tab.finger_up()
  expect chosen(tab) == "10–30%, 10 to 30, /?low=10"

  swipe(tab, ".thumbs", 0.1, 0.0, -200.0)
  tab.press_in("Smallest increase", "right")
  expect chosen(tab) == "11–30%, 11 to 30, /?low=11"

  swipe(tab, ".thumbs", 0.1, 0.0, -200.0)
  tab.point_at(css(".thumbs"), x, y)
  tab.pointer_down()
  expect chosen(tab) == "10–30%, 10 to 30, /?low=10"
  tab.point_at(css(".thumbs"), x + 60.0, y)
  expect chosen(tab) == "16–30%, 16 to 30, /?low=16"
  tab.pointer_up()
  tab.point_at(css(".thumbs"), x, y)
  expect chosen(tab) == "16–30%, 16 to 30, /?low=16"
}

test "a sideways slide chooses as it goes, and is undone if the browser takes it over" {
  tab = open_on_phone("/?low=10&high=20")
  (x, y) = point_in(tab, ".thumbs", left_thumb)
  tab.finger_down(css(".thumbs"), x, y)
  tab.finger_move(css(".thumbs"), x + 60.0, y - 20.0)
  slid = "16–20%, 16 to 20, /?low=16&high=20"
  expect chosen(tab) == slid
  lifts = each(true, false)
  if lifts { tab.finger_up() } else { tab.cancel_touch() }
  expect chosen(tab) == if lifts { slid } else { "10–20%, 10 to 20, /?low=10&high=20" }
}

// Whatever is under the finger, it goes as far sideways as a scroll can, or not at all.
test "scrolling never changes the selection, wherever among the controls it begins" {
  set_time_limit(240s)
  tab = open_on_phone("/?unit=room&low=10&high=20")
  before = chosen(tab)
  for control in [".doors", ".bars", ".thumbs", ".choice:last-child", ".cells"] {
    for across in [0.05, left_thumb, 0.5, 0.68, 0.95] {
      inward = if across < 0.5 { 60.0 } else { -60.0 }
      for (right, down) in [(0.0, -120.0), (inward, 60.0)] {
        swipe(tab, control, across, right, down)
        expect chosen(tab) == before
      }
    }
  }
}

test "a second finger that lands on the slider while the page is scrolling changes nothing" {
  tab = open_on_phone("/?low=10&high=20")
  before = chosen(tab)
  first = each(".thumbs", ".bars", ".tally")
  (x, y) = point_in(tab, ".thumbs", 0.1)
  tab.finger_down(css(first), x, y)
  tab.finger_move(css(first), x, y - 60.0)
  tab.finger_down(css(".thumbs"), x + 260.0, y, finger: 2)
  for finger in each([1, 2], [2, 1]) { tab.finger_up(finger: finger) }
  expect chosen(tab) == before
}

// A busy page can hear of a whole swipe, and its lift, before it hears that it was a scroll. Here
// that word never comes, because another finger's slide has stopped the browser from scrolling.
test "a swipe up chooses nothing, even if the browser hasn't said that it's a scroll" {
  tab = open_on_phone("/?low=10&high=20")
  tab.resize(390, 1800)
  before = chosen(tab)
  tab.finger_down(css(".move_outs .area"), 20.0, 20.0, finger: 2)
  tab.finger_move(css(".move_outs .area"), 120.0, 20.0, finger: 2)

  control = each(".bars", ".thumbs")
  (x, y) = point_in(tab, control, 0.1)
  tab.finger_down(css(control), x, y)
  tab.finger_move(css(control), x, y - 200.0)
  if each(false, true) { tab.finger_move(css(control), x + 60.0, y) }
  tab.finger_up()
  expect chosen(tab) == before
}

test "a finger that's left on the slider when another lifts chooses when it lifts too" {
  tab = open_on_phone("/?low=10&high=20")
  (x, y) = point_in(tab, ".thumbs", left_thumb)
  tab.finger_down(css(".thumbs"), x, y)
  tab.finger_move(css(".thumbs"), x + 30.0, y)
  tab.finger_down(css(".thumbs"), point_in(tab, ".thumbs", 0.68).0, y, finger: 2)
  tab.finger_up(finger: 2)
  tab.finger_move(css(".thumbs"), x + 60.0, y)
  expect chosen(tab) == "13–21%, 16 to 21, /?low=13&high=21"
  tab.finger_up()
  expect chosen(tab) == "16–21%, 16 to 21, /?low=16&high=21"
}
