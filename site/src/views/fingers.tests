// Aims at the page's controls, and scrolls from them.
import test_tabs { BrowserTab, css }

// Returns the point that's this fraction of the way across a control, and halfway down it.
pub fn point_in(tab: BrowserTab, control: Str, across: F64) -> (F64, F64) {
  box = tab.bounding_box(css(control))
  (box.width * across, box.height / 2.0)
}

// This goes `down` pixels, or up if that's negative, and expects the page to scroll.
pub fn swipe(tab: BrowserTab, control: Str, across: F64, right: F64, down: F64) {
  (x, y) = point_in(tab, control, across)
  tab.finger_down(css(control), x, y)
  top = tab.bounding_box(css("h1")).y
  tab.finger_move(css(control), x + right, y + down)
  tab.finger_up()
  expect tab.bounding_box(css("h1")).y != top
}
