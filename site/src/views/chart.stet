// The frame of a chart over the months after a review. All the charts share one cursor, so that
// pointing at a month in any of them reads it off in each.
import ../plot { Axis, month_at, x_of }

// The pointer and the keys each have their own month, so that neither clears the other's.
var pointed_month: Int? = none
var keyed_month: Int? = none
live chosen_month = @pointed_month else @keyed_month

pub fn month_to_read(months: Int) -> Int { min(@chosen_month else months, months) }

// `children` are SVG shapes in a box of 100 by 100, and `marks` are HTML to lay over them.
pub view Chart(
  label: Str,
  axis: Axis,
  months: Int,
  tick_label: view(F64),
  marks: view(),
  children: view(),
) {
  live month = month_to_read(months)

  fn step(by: Int) {
    @keyed_month = (@month + by).clamp(1, months)
    @pointed_month = none
  }

  <div class="chart">
    <div
      class="area"
      role="slider"
      tabindex="0"
      aria-label="{label}: month to read"
      aria-valuemin="1"
      aria-valuemax={months}
      aria-valuenow={@month}
      on.pointerdown={@pointed_month = month_at(event.x / event.width, months)}
      on.pointermove={@pointed_month = month_at(event.x / event.width, months)}
      on.pointerleave={@pointed_month = none}
      on.blur={@keyed_month = none}
      on.keydown.left.prevent={step(-1)}
      on.keydown.right.prevent={step(1)}
    >
      for i, tick in axis.ticks() key i {
        <div class="gridline" class.zero={tick == 0.0} style.top="{axis.y(tick)}%">
          <span>tick_label(tick)</span>
        </div>
      }
      for tick in 0..=months by months / 6 {
        <span class="month" style.left="{x_of(tick, months)}%">"{tick}"</span>
      }
      if @chosen_month is not none {
        <div class="cursor" style.left="{x_of(@month, months)}%"></div>
      }
      <svg viewBox="0 0 100 100" preserveAspectRatio="none" aria-hidden="true">children()</svg>
      marks()
    </div>
  </div>
}

pub view Dot(x: F64, y: F64, ...i) {<i class="dot" style.left="{x}%" style.top="{y}%" ...></i>}
