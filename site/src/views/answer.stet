// The answer, in words.
import ../origin { Origin }
import ../payoff { Payoff }
import ../report
import ../selection { Selection }

pub view Answer(selection: Selection, origin: Origin, payoff: Payoff) {
  <div class="answer verdict-{payoff.verdict().name()}">
    <p class="subject">{report.subject(selection, origin)}</p>
    <h2 aria-live="polite">{report.headline(payoff)}</h2>
    <p class="explanation">{report.explanation(payoff, selection.band)}</p>
  </div>
}
