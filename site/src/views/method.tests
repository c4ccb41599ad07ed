import test_tabs { BrowserTab, css, open_tab }
import ../files { example }
import ./visit { choose_file, tab_with, text_of }

with test_tabs

fn points_by_row(tab: BrowserTab, width: Int) -> List<Int> {
  tab.resize(width, 800)
  boxes = tab.bounding_boxes(css(".method > div"))
  boxes.chunks_by(box => box.y.round().to_int_clamped()).map(row => Int(row.size))
}

test "the small print says that an increase's matches may all have been taken" {
  words = `"No suitable match" includes increases whose matches were all in other pairs.`
  expect open_tab("/").has_text(css(".method"), words)
}

test "the small print gives the rules for an owner's records, in place of the make-believe" {
  tab = open_tab("/")
  invented = text_of(tab, ".method")
  choose_file(tab, example)
  own = text_of(tab, ".method")
  for words in ["of any year", "invented", "make-believe"] {
    expect invented.contains(words) and not own.contains(words)
  }

  rules = [
    "a 31st",
    "latest move-in",
    "never run past last month",
    "first review",
    "very same season",
    "within 3% of the increase's rent just before the review",
    "a smaller gap still counts in the gain",
    "halves up",
    "Shorter labels",
    "marked special is never in a pair",
  ]
  for words in rules { expect own.contains(words) and not invented.contains(words) }
}

test "no point of an invented facility's small print is alone on its row" {
  tab = open_tab("/")
  for width in [1280, 1920] { expect points_by_row(tab, width) == [4] }
  for width in [768, 1024, 1279] { expect points_by_row(tab, width) == [2, 2] }
}

test "no point of a file's small print is alone on its row, on a wide screen" {
  tab = tab_with(example)
  for width in [1280, 1920] { expect points_by_row(tab, width) == [3, 3, 3] }
}
