import test_tabs { css, open_tab }
import ../audit { audit }
import ../files { file_of_rooms, rooms, special_example }
import ./visit { tab_with, text_of }

with test_tabs

test "a selection with a few pairs gets no verdict" {
  tab = open_tab("/?unit=room&high=1")
  expect tab.is_visible("Too few pairs to say.")
  expect tab.has_text(css(".explanation"), "leaves {audit(unit_type: :room, high: 1).pairs} pairs")
}

// These 26 pairs gain $106.60 with a standard error of $53.90, and a t table has 2.060 for 26.
test "a small selection's margin allows for its being small" {
  tab = open_tab("/?unit=closet&low=20&high=22")
  expect tab.has_text(css(".explanation"), "$107 more than its comparison, give or take $111.")
  expect tab.is_visible("Too close to call.")
}

test "one move-out in twenty pairs can make them too close to call" {
  raised =
    rooms("R", "100", "110").replace("R1,10x10,R,2023-03-01,", "R1,10x10,R,2023-03-01,2024-03-01")
  tab = tab_with(file_of_rooms([raised, rooms("C", "100", "100")]))
  expect tab.is_visible("Too close to call.")
  expect text_of(tab, ".running") == "+$54 by month 12, give or take $138"
  expect text_of(tab, ".explanation")
    .ends_with("For every 100 increases, 5 more tenants moved out.")
  expect text_of(tab, ".scales dd") == "+$114 | −$60"
}

// The rooms' gain is also above its margin in months 1 and 2, and then falls back inside it.
test "a yes keeps its payback month, and says when the gain was clear for good" {
  (address, payback, clear) = each(
    ("/", "month 8", "month 10"),
    ("/?unit=room&high=7", "the first month", "month 8"),
    ("/?unit=locker&high=7", "the first month", "the first month"),
  )
  tab = open_tab(address)
  expect tab.is_visible("Yes, from {payback}.")
  expect tab.texts(css(".explanation"))[0]
    .ends_with(". The gain was clear of its margin from {clear}.")
}

test "an answer that isn't a yes doesn't say that the gain was clear" {
  tab = open_tab(
    each("/?unit=room&high=1", "/?unit=closet&low=20&high=22", "/?unit=garage&low=23&high=30")
  )
  expect not tab.has_text(css(".explanation"), "clear of its margin")
}

test "a wider range is suggested only when some sizes aren't selected" {
  too_few = "This leaves 1 pair, and a verdict takes 20."
  tab = tab_with(special_example)
  if each(false, true) { tab.click("10×10 Room") }
  expect tab.is_visible("Too few pairs to say.") and text_of(tab, ".explanation") == too_few
  tab.type("Smallest increase", "5")
  tab.type("Largest increase", "15")
  expect text_of(tab, ".explanation") == "{too_few} Try a wider range of increases."
}

test "the answer's height doesn't change with the verdict, so nothing jumps under the brush" {
  set_time_limit(120s)
  (longest, shortest) = (open_tab("/?unit=locker&high=7"), open_tab("/?unit=room&high=1"))
  for width in [390, 430, 520, 600, 768, 960, 1280] {
    for tab in [longest, shortest] { tab.resize(width, 800) }
    expect longest.bounding_box(css(".lead")).height == shortest.bounding_box(css(".lead")).height
  }
}
