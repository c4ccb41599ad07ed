import icons { Icon }
import router
import widgets/floating
import widgets/tooltips
import ./calendar { month_name }
import ./desk { Desk }
import ./invent { Market, invent, opening_year, years_on_record }
import ./ledger { Ledger }
import ./measures { Measure }
import ./payoff { Payoff }
import ./selection { Band, Selection, count_by_size }
import ./study { Study }
import ./survey { survey }
import ./units { UnitType, least_increase, top_of_scale }
import ./views/answer { Answer }
import ./views/choice { Choice }
import ./views/doors { Doors }
import ./views/histogram { Histogram }
import ./views/measure { MeasurePanel }
import ./views/method { Method }
import ./views/opener { Opener }
import ./views/payback { Payback }
import ./views/records { Records }
import ./views/scales { Scales }
import ./views/tally { Tally }
import ./views/where { Where }
import ./weighing { weigh }

type Months = Int where it is 6 | 12 | 18 | 24

const follow_ups: List<Months> = [6, 12, 18, 24]

// All that an invented facility's figures depend on is in the address, so a reload or a shared link
// shows the same ones. An owner's file is only ever in `desk`.
view Page(
  seed: Int = 10,
  edit market: Market = :steady,
  edit months: Months = 12,
  edit unit: UnitType? = none,
  edit low: Int = least_increase,
  edit high: Int = top_of_scale,
) at "/" {
  var desk = Desk()

  live facility = @desk.ledger?.facility else invent(seed, @market)
  live origin = @facility.origin
  live study = Study(@facility, @months)
  live findings = survey(@study)
  live selection = Selection { unit_type: @unit, band: Band.between(@low, @high) }
  live pairs = @selection.pairs(@study)
  live payoff = Payoff(@pairs, @months)
  live counts_by_size = count_by_size(@study, @unit)
  live has_special = @study.left_out.any(left => left.reason == :special)

  fn choose_band(band: Band) { (@low, @high) = (band.low, band.high) }

  fn choose(next: Selection) {
    @unit = next.unit_type
    choose_band(next.band)
  }

  // A random seed can't be chosen again, so this is a step that Back undoes.
  fn invent_another() {
    router.step(router.with_current_query("/?seed={Random.below(1_000_000)}"))
  }

  fn close_file() {
    @desk = Desk()
    Window.focus("open-records")
  }

  <header class="masthead">
    <hgroup>
      <h1>"Did the rent rise pay?"</h1>
      <p>
        <strong>{@facility.name}</strong>
        " · {@facility.units.size.with_noun("unit")} · "
        match @desk.ledger {
          some(ledger) => "{extent(ledger)}"
          none => "invented records for {opening_year}–{opening_year + years_on_record - 1}"
        }
      </p>
    </hgroup>
    <div class="row">
      match @origin {
        :invented => <button on.click={invent_another()}>
          <Icon name={icons.dices}/>"Invent another facility"
        </button>
        :own => <button on.click={close_file()}><Icon name={icons.x}/>"Close the file"</button>
      }
      <Opener id="open-records" desk={edit @desk}/>
    </div>
  </header>
  <div class="dashboard">
    <aside aria-label="What to compare">
      <div class="panel stack">
        <Doors chosen={edit @unit}/>
        <Histogram
          counts={@counts_by_size}
          origin={@origin}
          band={@selection.band}
          on.choose={choose_band(value)}
        />
        <Tally count={@selection.count(@study)} origin={@origin} has_special={@has_special}/>
      </div>
      <Choice title="Months to follow both units" options={follow_ups} chosen={edit @months}>
        view label(option) { "{option}" }
      </Choice>
      if @origin == :invented {
        <Choice title="Local market for storage" options={Market.all} chosen={edit @market}>
          view label(option) { {option.label} }
        </Choice>
      }
    </aside>
    <main>
      <section class="panel lead">
        <Answer selection={@selection} origin={@origin} payoff={@payoff}/>
        <Scales weighing={weigh(@payoff)}/>
      </section>
      if @payoff.pairs > 0 {
        <div class="measures">
          for measure in Measure.all { <MeasurePanel measure={measure} payoff={@payoff}/> }
        </div>
      }
      <div class="findings">
        if @payoff.pairs > 0 { <Payback payoff={@payoff}/> }
        <Where
          findings={@findings}
          origin={@origin}
          selection={@selection}
          on.choose={choose(value)}
        />
      </div>
      <Records facility={@facility} pairs={@pairs} left_out={@selection.left_out(@study)}/>
      <Method months={@months} origin={@origin}/>
    </main>
  </div>
  <tooltips.Tooltips placement={floating.Placement { side: :top, align: :center }}/>
}

fn extent(ledger: Ledger) -> Text {
  var parts: List<Text> = ["records through {month_name(ledger.facility.records_end - 1)}"]
  if ledger.skipped > 0 {
    parts.push("{ledger.skipped.with_noun("row of another size", "rows of other sizes")} skipped")
  }

  special = ledger.facility.count_special()
  if special > 0 {
    parts.push("{special.with_noun("tenancy", "tenancies")} on special terms")
  }

  parts.join(" · ")
}

// This is the page's own file, so it leads to the dashboard, with no extra step for Back.
view IndexFile() at "/index.html" {
  task open_dashboard { router.replace(router.with_current_query("/")) }
}

view NotFound() at else {
  <main class="flow narrow">
    <h1>"This unit is empty."</h1>
    <p><a href="/">"Go to the dashboard"</a></p>
  </main>
}
