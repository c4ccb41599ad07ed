// The answer, in words.
import ../payoff { Payoff }
import ../report
import ../selection { Selection }

pub view Answer(selection: Selection, payoff: Payoff) {
  <div class="answer verdict-{payoff.verdict().name}">
    <p class="subject">{report.subject(selection)}</p>
    <h2 aria-live="polite">{report.headline(payoff)}</h2>
    <p class="explanation">{report.explanation(payoff)}</p>
  </div>
}
