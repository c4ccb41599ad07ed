import test_tabs { css, open_tab }
import ../audit { audit, money }

with test_tabs

test "each cell has the gain for its own row and column" {
  tab = open_tab("/?unit=locker&high=5&months=24")
  var expected = List<Text>()
  for unit_type in UnitType.all {
    for (low, high) in [(1, 7), (8, 14), (15, 22), (23, 30)] {
      gain = audit(months: 24, unit_type: unit_type, low: low, high: high).gain()
      expected.push(
        "{if gain >= 0.5 { "+" } else if gain <= -0.5 { "−" } else { "" }}{money(gain)}"
      )
    }
  }

  expect tab.texts(css(".cell strong")) == expected
}

test "each cell's verdict is the one that its pairs and its margin call for" {
  tab = open_tab("/")
  var expected = List<Text>()
  for unit_type in UnitType.all {
    for (low, high) in [(1, 7), (8, 14), (15, 22), (23, 30)] {
      cell = audit(unit_type: unit_type, low: low, high: high)
      expected.push(
        if cell.pairs < 20 {
          "too few"
        } else if cell.gain() > cell.margin {
          "month"
        } else if cell.gain() < -cell.margin {
          "lost"
        } else {
          "too close"
        }
      )
    }
  }

  shown = tab.texts(css(".cell small"))
  expect shown.map(text => if text.starts_with("month ") { Text("month") } else { text })
    == expected
  expect expected.has("month") and expected.has("lost") and expected.has("too close")
}

test "a cell selects its increases, and a second click goes back to all of them" {
  tab = open_tab("/")
  cell = css(".cell[aria-label^='23–30% on 5×10']")
  tab.click(cell)
  expect tab.is_visible("Increases of 23–30%, on 5×10 units")
  expect tab.attribute("5×10 Closet", "aria-pressed") == "true"
  expect tab.value("Smallest increase") == "23"
  outcome = tab.texts(css(".cell[aria-pressed=true] small"))[0]
  expect tab.texts(css(".answer h2")) == ["Yes, from {outcome}."]

  tab.click(cell)
  expect tab.is_visible("All increases, on every type of unit")
}

test "the summary doesn't call a gain the best when the map shows a larger one" {
  tab = open_tab("/")
  expect tab.is_visible("8–14% on 10×20 units: +$129, too close")
  expect tab.has_text(css(".summary"), "The best clear result was 8–14% on 10×15 units, at $121")
}
