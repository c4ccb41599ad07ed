import icons { Icon }
import ./calendar { opening_year }
import ./invent { Market, invent, years_on_record }
import ./payoff { Payoff }
import ./selection { Selection }
import ./study { Study }
import ./views/choice { Choice }
import ./views/verdict { Answer }

type Months = Int where it is 6 | 12 | 18 | 24

const follow_ups: List<Months> = [6, 12, 18, 24]

// All that's been chosen is in the address, so a reload or a shared link shows the same thing.
view Page(edit seed: Int = 2, edit market: Market = :steady, edit months: Months = 12) at "/" {
  live facility = invent(@seed, @market)
  live study = Study(@facility, @months)
  live selection = Selection {}
  live pairs = @selection.pairs(@study)
  live payoff = Payoff(@pairs, @months)

  <header class="masthead">
    <hgroup>
      <h1>"Did the rent rise pay?"</h1>
      <p>
        <strong>{@facility.name}</strong>
        " · {@facility.units.size.with_commas()} units · invented records for "
        "{opening_year}–{opening_year + years_on_record - 1}"
      </p>
    </hgroup>
    <button on.click={@seed = Random.below(1_000_000)}>
      <Icon name={icons.dices}/>"Invent another facility"
    </button>
  </header>
  <div class="dashboard">
    <aside aria-label="What to compare">
      <Choice title="Months to follow both units" options={follow_ups} chosen={edit @months}>
        view label(option) { "{option}" }
      </Choice>
      <Choice title="Local market for storage" options={Market.all} chosen={edit @market}>
        view label(option) { {option.label} }
      </Choice>
    </aside>
    <main>
      <section class="panel"><Answer selection={@selection} payoff={@payoff}/></section>
    </main>
  </div>
}
