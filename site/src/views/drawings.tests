// Reads a chart as a person would, by setting its lines against the labels on its scale.
import test_tabs { BrowserTab, css }

fn number_in(label: Str) -> F64 {
  digits =
    label.replace("−", "-").replace("$", "").replace("%", "").replace(",", "").replace("+", "")
  digits.to_float() else panic("{label} isn't a number")
}

// Returns the value at each point of a path.
pub fn values_drawn(tab: BrowserTab, chart: Str, path: Str) -> List<F64> {
  labels = tab.texts(css("{chart} .gridline"))
  (bottom, top) = (number_in(labels[0]), number_in(labels[labels.size - 1]))
  drawn = tab.attribute(css("{chart} {path}"), "d") else panic("the path has no points")
  drawn.words().list().filter_map(point => {
    height = 100.0 - try (try point.cut(',').1).to_float()
    some(bottom + (top - bottom) * height / 100.0)
  })
}
