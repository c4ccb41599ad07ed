// Tells a finger's tap or slide from a scroll. The browser says when it scrolls, but a busy page
// may hear that the finger has lifted first.

// A press that moves further than this is a drag, and not a tap.
const tap_pixels = 15.0

pub type Gesture = tap | slide | scroll

// Where a finger or the mouse is in the window. `id` tells apart those that are down at once.
pub data Pointer { id: Int, x: F64, y: F64 }

pub fn Pointer.of(event: PointerEvent) -> Pointer {
  Pointer { id: event.id, x: event.client_x, y: event.client_y }
}

// A pointer that's down.
pub type Press { start: Pointer, pub readonly gesture: Gesture = :tap }

pub fn Press.new(start: Pointer) -> Press { Press { start } }

pub fn Press.is_by(self, pointer: Pointer) -> Bool { pointer.id == @start.id }

// Says whether a pointer is no further from where this began than a tap may go.
pub fn Press.began_near(self, pointer: Pointer) -> Bool {
  (pointer.x - @start.x).hypot(pointer.y - @start.y) <= tap_pixels
}

// As in the browser, the way that it first sets off decides what it is.
pub fn Press.moved_to(self, pointer: Pointer) -> Press {
  if not @is_by(pointer) or @gesture != :tap or @began_near(pointer) { return self }
  (across, down) = (pointer.x - @start.x, pointer.y - @start.y)
  Press { ..self, gesture: if across.abs() > down.abs() { :slide } else { :scroll } }
}

fn gesture_of(moves: [(F64, F64)], id: Int = 1) -> Gesture {
  var press = Press(Pointer { id: 1, x: 100.0, y: 300.0 })
  for (across, down) in moves {
    press = press.moved_to(Pointer { id, x: 100.0 + across, y: 300.0 + down })
  }

  press.gesture
}

test "a press is a tap until it has moved 15 pixels, and then its direction decides for good" {
  expect gesture_of([(15.0, 0.0), (-9.0, -12.0)]) == :tap
  expect gesture_of([(0.0, 9.0), (each(16.0, -16.0), 15.0), (0.0, 200.0)]) == :slide
  expect gesture_of([(9.0, 0.0), (16.0, each(16.0, -16.0)), (200.0, 0.0), (0.0, 0.0)]) == :scroll
}

test "a press follows only its own pointer" { expect gesture_of([(200.0, 0.0)], id: 2) == :tap }
