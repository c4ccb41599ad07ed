import test_tabs { BrowserTab, css, open_tab }
import ../files { example }
import ./visit { tab_with }

with test_tabs

fn points_by_row(tab: BrowserTab, width: Int) -> List<Int> {
  tab.resize(width, 800)
  boxes = tab.bounding_boxes(css(".method > div"))
  boxes.chunks_by(box => box.y.round().to_int_clamped()).map(row => Int(row.size))
}

test "no point of an invented facility's small print is alone on its row" {
  tab = open_tab("/")
  for width in [1280, 1920] { expect points_by_row(tab, width) == [4] }
  for width in [768, 1024, 1279] { expect points_by_row(tab, width) == [2, 2] }
}

test "nor is a file's, on a wide screen" {
  tab = tab_with(example)
  for width in [1280, 1920] { expect points_by_row(tab, width) == [3, 3, 3] }
}
