// The frame of a chart over the months after a review. All the charts share one cursor, so that
// pointing at a month in any of them reads it off in each.
import browser
import ../plot { Axis, month_at, x_of }
import ../press { Pointer, Press }

// Each way of choosing has its own month, so that one that ends doesn't clear another's. A finger's
// is `touched_month` while it's down and may yet be scrolling, and `kept_month` once it has lifted.
var touched_month: Int? = none
var pointed_month: Int? = none
var keyed_month: Int? = none
var kept_month: Int? = none
live chosen_month = @touched_month else @pointed_month else @keyed_month else @kept_month

// The latest press anywhere on the page.
var press: Press? = none

// This doesn't wait for a click, since a tap on a disabled button makes none. The bars and the
// slider follow a press as it moves, because they choose before it lifts. Nothing here happens
// until then, so a tap goes only by where it lifts, and the page needn't hear every move of every
// pointer.
task clear_at_tap_outside {
  document.on_pointerdown(down => @press = Press(pointer_of(down)), capture: true)
  document.on_pointerup(lift => {
    is_tap = @press is some(latest) and latest.began_near(pointer_of(lift))
    if is_tap and lift.target_element?.closest(".chart") is none { @kept_month = none }
  }, capture: true)

  // The listeners last only as long as this task.
  await until false
}

// The document's listeners get the browser's own events, and not those that a handler does.
fn pointer_of(event: browser.PointerEvent) -> Pointer {
  Pointer { id: event.pointer_id, x: event.client_x, y: event.client_y }
}

pub fn month_to_read(months: Int) -> Int { min(@chosen_month else months, months) }

// `children` are SVG shapes in a box of 100 by 100, and `marks` are HTML to lay over them.
pub view Chart(
  label: Str,
  axis: Axis,
  months: Int,
  tick_label: view(F64),
  marks: view(),
  children: view(),
) {
  live month = month_to_read(months)

  // A chart that's removed hears nothing of the mouse, the focus or a finger leaving it.
  task end_months_with_chart {
    on_exit(() => (@touched_month, @pointed_month, @keyed_month) = (none, none, none))
    await until false
  }

  fn step(by: Int) {
    @keyed_month = (@month + by).clamp(1, months)
    (@touched_month, @pointed_month, @kept_month) = (none, none, none)
  }

  fn point(event: PointerEvent) {
    under = month_at(event.x / event.width, months)
    if event.touch {
      @touched_month = under
    } else {
      @pointed_month = under
      (@touched_month, @kept_month) = (none, none)
    }
  }

  fn lift_finger(event: PointerEvent) {
    @kept_month = month_at(event.x / event.width, months)
    (@touched_month, @pointed_month, @keyed_month) = (none, none, none)

    // A tap gives the chart the arrow keys by itself, but a slide doesn't.
    if browser.event_of(event.handle)?.target_element is some(area) {
      area.focus(focus_visible: false, prevent_scroll: true)
    }
  }

  <div class="chart">
    <div
      class="area"
      role="slider"
      tabindex="0"
      aria-label="{label}: month to read"
      aria-valuemin="1"
      aria-valuemax={months}
      aria-valuenow={@month}
      on.pointerdown={point(event)}
      on.pointermove={point(event)}
      on.pointerup={if event.touch { lift_finger(event) }}
      on.pointercancel={if event.touch { @touched_month = none }}
      on.pointerleave={if not event.touch { @pointed_month = none }}
      on.blur={@keyed_month = none}
      on.keydown.left.prevent={step(-1)}
      on.keydown.right.prevent={step(1)}
    >
      for i, tick in axis.ticks() key i {
        <div class="gridline" class.zero={tick == 0.0} style.top="{axis.y(tick)}%">
          <span>tick_label(tick)</span>
        </div>
      }
      for tick in 0..=months by months / 6 {
        <span class="month" style.left="{x_of(tick, months)}%">"{tick}"</span>
      }
      if @chosen_month is not none {
        <div class="cursor" style.left="{x_of(@month, months)}%"></div>
      }
      <svg viewBox="0 0 100 100" preserveAspectRatio="none" aria-hidden="true">children()</svg>
      marks()
    </div>
  </div>
}

pub view Dot(x: F64, y: F64, ...i) {<i class="dot" style.left="{x}%" style.top="{y}%" ...></i>}
