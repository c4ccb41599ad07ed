// What a drag across the sizes of increase does to the band that's selected.
import ./press { Pointer, Press }
import ./selection { Band, every_increase }
import ./units { least_increase, top_of_scale }

// `from` is the size that was pressed on, and `before` is the band as it was then.
pub data Drag { press: Press, from: Int, before: Band }

// Returns the size of increase that's drawn at this fraction of the way across.
pub fn percent_at(fraction: F64) -> Int {
  sizes = top_of_scale - least_increase + 1
  least_increase + (fraction * F64(sizes)).floor().to_int_clamped(0, sizes - 1)
}

// A drag from inside a band slides it, unless it's too wide to go anywhere or too thin to aim at.
pub fn can_slide(band: Band) -> Bool { band != every_increase and band.low < band.high }

pub fn Drag.is_sliding(self) -> Bool { can_slide(@before) and @before.has(@from) }

pub fn Drag.band_at(self, percent: Int) -> Band {
  claim if @is_sliding() { result.high - result.low == @before.high - @before.low }

  if not @is_sliding() { return Band.between(@from, percent) }
  shift = (percent - @from).clamp(least_increase - @before.low, top_of_scale - @before.high)
  Band { low: @before.low + shift, high: @before.high + shift }
}

fn drag_from(from: Int, before: Band) -> Drag {
  Drag { press: Press(Pointer { id: 1, x: 0.0, y: 0.0 }), from, before }
}

test "a drag outside the band draws a new one, in either direction" {
  drag = drag_from(20, each(every_increase, Band.between(5, 9), Band.between(20, 20)))
  expect drag.band_at(24) == Band.between(20, 24)
  expect drag.band_at(3) == Band.between(3, 20)
}

test "a drag inside the band slides it, as far as the edge" {
  drag = drag_from(6, Band.between(5, 9))
  expect drag.band_at(8) == Band.between(7, 11)
  expect drag.band_at(1) == Band.between(1, 5)
  expect drag.band_at(30) == Band.between(26, 30)
}

expect [-0.5, 0.0, 0.03, 0.04, 0.99, 1.0, 7.0].map(percent_at) == [1, 1, 1, 2, 30, 30, 30]
