// How many increases there were of each size, with a brush for choosing among them.
import browser
import widgets/range_slider
import ../brush { Drag, can_slide, percent_at }
import ../grip { Grip, Signal }
import ../origin { Origin }
import ../press { Pointer, Press }
import ../selection { Band, Count, every_increase, size_label }
import ../units { least_increase, top_of_scale }

pub view Histogram(counts: [Count], origin: Origin, band: Band, on.choose: Band) {
  <div class="picker" role="group" aria-label="Size of increase">
    <div class="picker-title">
      <h2>"Size of increase " <output>{band.label(origin)}</output></h2>
      <button class="link" disabled={band == every_increase} on.click={on.choose(every_increase)}>
        "All sizes"
      </button>
    </div>
    <div class="plot">
      <Bars counts={counts} band={band} on.choose={on.choose(value)}/>
      <div class="ticks" aria-hidden="true">
        for percent in 5..=top_of_scale by 5 {
          <span style.grid-column="{percent - least_increase + 1}">
            {size_label(percent, origin)}
          </span>
        }
      </div>
    </div>
    <Thumbs band={band} on.choose={on.choose(value)}/>
    <p class="key">
      <span><i class="paired"></i>"Paired"</span>
      <span><i class="left-out"></i>"Left out"</span>
      <span class="hint">"Drag across the bars"</span>
    </p>
  </div>
}

view Bars(counts: [Count], band: Band, on.choose: Band) {
  var drag: Drag? = none
  live tallest = F64(max(1, counts.map(count => count.all()).max() else 0))

  fn begin(event: PointerEvent) {
    if event.button != 0 or @drag is not none { return }
    from = percent_at(event.x / event.width)
    begun = Drag { press: Press(Pointer.of(event)), from, before: band }
    @drag = begun
    on.choose(begun.band_at(from))
  }

  // Only the pointer that began a drag can move or end it.
  fn drag_by(event: PointerEvent) -> Drag? {
    if @drag is some(held) and held.press.is_by(Pointer.of(event)) { held } else { none }
  }

  fn move(event: PointerEvent) {
    held = drag_by(event) else return
    press = held.press.moved_to(Pointer.of(event))
    if event.touch and press.gesture == :scroll {
      undo(held)
    } else {
      @drag = Drag { ..held, press }
      on.choose(held.band_at(percent_at(event.x / event.width)))
    }
  }

  // A finger that turns out to be scrolling the page shouldn't have changed anything.
  fn undo(held: Drag) {
    on.choose(held.before)
    @drag = none
  }

  <div
    class="bars"
    class.slides={can_slide(band)}
    role="img"
    aria-label="Increases by size"
    on.pointerdown={begin(event)}
    on.pointermove={move(event)}
    on.pointerup={if drag_by(event) is not none { @drag = none }}
    on.pointercancel={if drag_by(event) is some(held) { undo(held) }}
  >
    for i, count in counts key i {
      <div class="bar" class.chosen={band.has(least_increase + i)}>
        <i class="left-out" style.height="{100.0 * F64(count.left_out()) / @tallest}%"></i>
        <i class="paired" style.height="{100.0 * F64(count.paired) / @tallest}%"></i>
      </div>
    }
  </div>
}

// The slider has to be tied to a var, so it keeps a copy of the band. `Grip.hear` says when that
// copy is chosen, and it goes back to following the band once no finger is on it.
view Thumbs(band: Band, on.choose: Band) {
  var range = range_slider.Range { low: band.low, high: band.high }
  var grip = Grip()

  // After an interrupted touch, a thumb no longer follows `range`, so the slider starts over.
  var interruptions = 0

  // A finger sends no pointer events once the page is scrolling, so this goes by touch events.
  // They're passive, so that they can't hold up a scroll.
  task watch_fingers {
    document.on_touchstart(event => @grip.is_touched = is_on_slider(event.touches), passive: true)
    document.on_touchend(event => @grip.is_touched = is_on_slider(event.touches), passive: true)
    document.on_touchcancel(_ => {
      if @grip.is_touched { @interruptions += 1 }
      @grip.is_touched = false
    }, passive: true)

    await until false
  }

  task follow_band {
    run while not @grip.is_touched
    restart on band

    @range = range_slider.Range { low: band.low, high: band.high }
  }

  fn hear(signal: Signal) {
    thumbs = Band.between(@range.low, @range.high)
    if @grip.hear(signal, band, thumbs) is some(chosen) { on.choose(chosen) }
  }

  <range_slider.Slider
    key={@interruptions}
    class="thumbs"
    aria-label="Range of increases"
    low_label="Smallest increase"
    high_label="Largest increase"
    min={least_increase}
    max={top_of_scale}
    value={edit @range}
    on.input={hear(:input)}
    on.pointerdown={hear(:down(Pointer.of(event)))}
    on.pointermove={hear(:move(Pointer.of(event)))}
    on.pointerup={hear(:up)}
    on.pointercancel={hear(:cancel)}
  />
}

fn is_on_slider(fingers: [Touch]) -> Bool {
  fingers.any(finger => finger.target.as<Element>()?.closest(".thumbs") is not none)
}
