import icons { Icon }
import router
import widgets/floating
import widgets/tooltips
import ./invent { Market, invent, opening_year, years_on_record }
import ./measures { Measure }
import ./payoff { Payoff }
import ./selection { Band, Selection, count_by_size }
import ./study { Study }
import ./survey { survey }
import ./units { UnitType, least_increase, most_increase }
import ./views/choice { Choice }
import ./views/doors { Doors }
import ./views/histogram { Histogram }
import ./views/measure { MeasurePanel }
import ./views/method { Method }
import ./views/payback { Payback }
import ./views/records { Records }
import ./views/scales { Scales }
import ./views/tally { Tally }
import ./views/verdict { Answer }
import ./views/where { Where }
import ./weighing { weigh }

type Months = Int where it is 6 | 12 | 18 | 24

const follow_ups: List<Months> = [6, 12, 18, 24]

// All that the figures depend on is in the address, so a reload or a shared link shows the same
// ones.
view Page(
  seed: Int = 10,
  edit market: Market = :steady,
  edit months: Months = 12,
  edit unit: UnitType? = none,
  edit low: Int = least_increase,
  edit high: Int = most_increase,
) at "/" {
  live facility = invent(seed, @market)
  live study = Study(@facility, @months)
  live findings = survey(@study)
  live selection = Selection { unit_type: @unit, band: Band.between(@low, @high) }
  live pairs = @selection.pairs(@study)
  live payoff = Payoff(@pairs, @months)
  live counts_by_size = count_by_size(@study, @unit)

  fn choose_band(band: Band) { (@low, @high) = (band.low, band.high) }

  fn choose(next: Selection) {
    @unit = next.unit_type
    choose_band(next.band)
  }

  // A random seed can't be chosen again, so this is a step that Back undoes.
  fn invent_another() {
    router.step(router.with_current_query("/?seed={Random.below(1_000_000)}"))
  }

  <header class="masthead">
    <hgroup>
      <h1>"Did the rent rise pay?"</h1>
      <p>
        <strong>{@facility.name}</strong>
        " · {@facility.units.size.with_commas()} units · invented records for "
        "{opening_year}–{opening_year + years_on_record - 1}"
      </p>
    </hgroup>
    <button on.click={invent_another()}>
      <Icon name={icons.dices}/>"Invent another facility"
    </button>
  </header>
  <div class="dashboard">
    <aside aria-label="What to compare">
      <div class="panel stack">
        <Doors chosen={edit @unit}/>
        <Histogram counts={@counts_by_size} band={@selection.band} on.choose={choose_band(value)}/>
        <Tally count={@selection.count(@study)}/>
      </div>
      <Choice title="Months to follow both units" options={follow_ups} chosen={edit @months}>
        view label(option) { "{option}" }
      </Choice>
      <Choice title="Local market for storage" options={Market.all} chosen={edit @market}>
        view label(option) { {option.label} }
      </Choice>
    </aside>
    <main>
      <section class="panel lead">
        <Answer selection={@selection} payoff={@payoff}/>
        <Scales weighing={weigh(@payoff)}/>
      </section>
      if @payoff.pairs > 0 {
        <div class="measures">
          for measure in Measure.all { <MeasurePanel measure={measure} payoff={@payoff}/> }
        </div>
      }
      <div class="findings">
        if @payoff.pairs > 0 { <Payback payoff={@payoff}/> }
        <Where findings={@findings} selection={@selection} on.choose={choose(value)}/>
      </div>
      <Records facility={@facility} pairs={@pairs} left_out={@selection.left_out(@study)}/>
      <Method months={@months}/>
    </main>
  </div>
  <tooltips.Tooltips placement={floating.Placement { side: :top, align: :center }}/>
}

// This is the page's own file, so it leads to the dashboard, with no extra step for Back.
view IndexFile() at "/index.html" {
  task open_dashboard { router.replace(router.with_current_query("/")) }
}

view NotFound() at else {
  <main class="flow narrow">
    <h1>"This unit is empty."</h1>
    <p><a href="/">"Go to the dashboard"</a></p>
  </main>
}
