const selected = Band { low: 10, high: 20 }
const shown = Band { low: 16, high: 20 }

const lands = Signal.down(Pointer { id: 2, x: 100.0, y: 300.0 })
const goes_right = Signal.move(Pointer { id: 2, x: 160.0, y: 300.0 })
const goes_up = Signal.move(Pointer { id: 2, x: 100.0, y: 200.0 })

// Says what each signal chooses, with a dash for nothing.
fn choices(signals: [Signal], is_touched: Bool = true) -> Text {
  var grip = Grip { is_touched }, said = List<Text>()
  for signal in signals {
    said.push(grip.hear(signal, selected, shown).map(band => band.label(:invented)) else "-")
  }

  said.join(" ")
}

test "the mouse and the keys choose whenever a thumb moves, and at no other time" {
  expect choices([:input, lands, :input, goes_right, :input, :up], is_touched: false)
    == "16–20% - 16–20% - 16–20% -"
}

test "a tap chooses when it lifts" { expect choices([lands, :input, :up]) == "- - 16–20%" }

test "a slide chooses as it sets off and as it goes, and is undone if it's canceled" {
  (ending, last) = each((Signal.up, "-"), (Signal.cancel, "10–20%"))
  expect choices([lands, :input, goes_right, goes_right, :input, ending])
    == "- - 16–20% - 16–20% {last}"
}

test "a scroll chooses nothing, whether its direction or the browser says that it is one" {
  expect choices([lands, each(goes_up, Signal.cancel), goes_right, :input, :up]) == "- - - - -"
}

test "a finger that was left behind when another lifted only chooses when it lifts" {
  expect choices([lands, :up, goes_right, :input, :up]) == "- 16–20% - - 16–20%"
}
