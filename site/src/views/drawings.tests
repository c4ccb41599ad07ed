// Reads a chart as a person would, by setting its lines against the labels on its scale.
import test_tabs { BrowserTab, css }

fn number_in(label: Str) -> F64 {
  digits =
    label.replace("−", "-").replace("$", "").replace("%", "").replace(",", "").replace("+", "")
  digits.to_float() else panic("{label} isn't a number")
}

// `y` is how far down the chart something is, out of 100.
fn value_at(tab: BrowserTab, chart: Str, y: F64) -> F64 {
  labels = tab.texts(css("{chart} .gridline"))
  (bottom, top) = (number_in(labels[0]), number_in(labels[labels.size - 1]))
  top - (top - bottom) * y / 100.0
}

// Returns the value at each point of a path.
pub fn values_drawn(tab: BrowserTab, chart: Str, path: Str) -> List<F64> {
  drawn = tab.attribute(css("{chart} {path}"), "d") else panic("the path has no points")
  heights = drawn.words().list().filter_map(point => (try point.cut(',').1).to_float())
  heights.map(y => value_at(tab, chart, y))
}

pub fn value_marked(tab: BrowserTab, chart: Str, dot: Str) -> F64 {
  style = tab.attribute(css("{chart} {dot}"), "style") else panic("the dot has no place")
  top = style.cut_text("top: ").1 else panic("the dot has no height")
  value_at(tab, chart, number_in(top.cut(';').0))
}
