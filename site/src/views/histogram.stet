// How many increases there were of each size, with a brush for choosing among them.
import browser
import widgets/range_slider
import ../brush { Drag, can_slide, percent_at }
import ../origin { Origin }
import ../press { Press }
import ../selection { Band, Count, every_increase, size_label }
import ../units { least_increase, most_increase }

pub view Histogram(counts: [Count], origin: Origin, band: Band, on.choose: Band) {
  <div class="picker" role="group" aria-label="Size of increase">
    <div class="picker-title">
      <h2>"Size of increase " <output>{band.label(origin)}</output></h2>
      <button class="link" disabled={band == every_increase} on.click={on.choose(every_increase)}>
        "All sizes"
      </button>
    </div>
    <div class="plot">
      <Bars counts={counts} band={band} on.choose={on.choose(value)}/>
      <div class="ticks" aria-hidden="true">
        for percent in 5..=most_increase by 5 {
          <span style.grid-column="{percent - least_increase + 1}">
            {size_label(percent, origin)}
          </span>
        }
      </div>
    </div>
    <Thumbs band={band} on.choose={on.choose(value)}/>
    <p class="key">
      <span><i class="paired"></i>"Paired"</span>
      <span><i class="left-out"></i>"Left out"</span>
      <span class="hint">"Drag across the bars"</span>
    </p>
  </div>
}

view Bars(counts: [Count], band: Band, on.choose: Band) {
  var drag: Drag? = none

  // Only the pointer that began a drag can move or end it.
  var press = Press {}
  live tallest = F64(max(1, counts.map(count => count.all()).max() else 0))

  fn drag_to(fraction: F64) {
    held = @drag else return
    on.choose(held.band_at(percent_at(fraction)))
  }

  // A finger that turns out to be scrolling the page shouldn't have changed anything.
  fn cancel_drag() {
    held = @drag else return
    on.choose(held.before)
    @drag = none
  }

  <div
    class="bars"
    class.slides={can_slide(band)}
    role="img"
    aria-label="Increases by size"
    on.pointerdown={
      if event.button != 0 or @drag is not none { return }
      @drag = Drag { from: percent_at(event.x / event.width), before: band }
      @press = press_of(event)
      drag_to(event.x / event.width)
    }
    on.pointermove={
      if event.id != @press.pointer { return }
      @press.move_to(event.client_x, event.client_y)
      if event.touch and @press.gesture == :scroll {
        cancel_drag()
      } else {
        drag_to(event.x / event.width)
      }
    }
    on.pointerup={if event.id == @press.pointer { @drag = none }}
    on.pointercancel={if event.id == @press.pointer { cancel_drag() }}
  >
    for i, count in counts key i {
      <div class="bar" class.chosen={band.has(least_increase + i)}>
        <i class="left-out" style.height="{100.0 * F64(count.left_out()) / @tallest}%"></i>
        <i class="paired" style.height="{100.0 * F64(count.paired) / @tallest}%"></i>
      </div>
    }
  </div>
}

// The slider has to be tied to a var, so it keeps a copy of the band. The browser moves a thumb for
// any finger, even one that's scrolling, so a finger's copy is only chosen by a tap or a slide.
view Thumbs(band: Band, on.choose: Band) {
  var range = range_slider.Range { low: band.low, high: band.high }
  var press = Press {}
  var before = band
  var is_touched = false

  // After an interrupted touch, a thumb no longer follows `range`, so the slider starts over.
  var interruptions = 0

  // A finger sends no pointer events once the page is scrolling, so this goes by touch events.
  // They're passive, so that they can't hold up a scroll.
  task watch_fingers {
    document.on_touchstart(event => @is_touched = is_on_slider(event.touches), passive: true)
    document.on_touchend(event => @is_touched = is_on_slider(event.touches), passive: true)
    document.on_touchcancel(_ => {
      if @is_touched { @interruptions += 1 }
      @is_touched = false
    }, passive: true)

    await until false
  }

  task follow_band {
    run while not @is_touched
    restart on band

    @range = range_slider.Range { low: band.low, high: band.high }
  }

  fn choose_range() { on.choose(Band.between(@range.low, @range.high)) }

  fn move(event: PointerEvent) {
    if not @is_touched or event.id != @press.pointer or @press.gesture != :tap { return }
    @press.move_to(event.client_x, event.client_y)
    if @press.gesture == :slide { choose_range() }
  }

  fn cancel() {
    if @press.gesture == :slide { on.choose(@before) }
    @press.gesture = :scroll
  }

  <range_slider.Slider
    key={@interruptions}
    class="thumbs"
    aria-label="Range of increases"
    low_label="Smallest increase"
    high_label="Largest increase"
    min={least_increase}
    max={most_increase}
    value={edit @range}
    on.input={if not @is_touched or @press.gesture == :slide { choose_range() }}
    on.pointerdown={(@press, @before) = (press_of(event), band)}
    on.pointermove={move(event)}
    on.pointerup={
      if @is_touched and @press.gesture == :tap { choose_range() }
      @press = Press {}
    }
    on.pointercancel={cancel()}
  />
}

fn is_on_slider(fingers: [Touch]) -> Bool {
  fingers.any(finger => finger.target.as<Element>()?.closest(".thumbs") is not none)
}

fn press_of(event: PointerEvent) -> Press {
  Press { pointer: event.id, x: event.client_x, y: event.client_y }
}
