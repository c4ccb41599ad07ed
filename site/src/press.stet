// Tells a finger's tap or slide from a scroll. The browser says when it scrolls, but a busy page
// may hear that the finger has lifted first.

// A press that moves further than this is a drag, and not a tap.
pub const tap_pixels = 15.0

pub type Gesture = tap | slide | scroll

// `x` and `y` are where it began.
pub data Press { pointer: Int = 0, x: F64 = 0.0, y: F64 = 0.0, gesture: Gesture = :tap }

// As in the browser, the way that it first sets off decides what it is.
pub fn Press.move_to(edit self, x: F64, y: F64) {
  (across, down) = (x - @x, y - @y)
  if @gesture != :tap or across.hypot(down) <= tap_pixels { return }
  @gesture = if across.abs() > down.abs() { :slide } else { :scroll }
}

fn gesture_of(moves: [(F64, F64)]) -> Gesture {
  var press = Press { x: 100.0, y: 300.0 }
  for (across, down) in moves { press.move_to(100.0 + across, 300.0 + down) }
  press.gesture
}

test "a press is a tap until it has moved 15 pixels, and then its direction decides for good" {
  expect gesture_of([(15.0, 0.0), (-9.0, -12.0)]) == :tap
  expect gesture_of([(0.0, 9.0), (each(16.0, -16.0), 15.0), (0.0, 200.0)]) == :slide
  expect gesture_of([(9.0, 0.0), (16.0, each(16.0, -16.0)), (200.0, 0.0), (0.0, 0.0)]) == :scroll
}
