// A map of where increases paid. Each cell is also a shortcut to its own figures.
import ../figures { signed_dollars }
import ../origin { Origin }
import ../selection { Selection }
import ../survey { Finding, bands, summary }
import ../units { UnitType }

pub view Where(findings: [Finding], origin: Origin, selection: Selection, on.choose: Selection) {
  <section class="panel figure where">
    <hgroup>
      <h2>"Where it paid"</h2>
      <p>"Gain per unit and payback month. Click to look closer."</p>
    </hgroup>
    <div class="cells">
      <span></span>
      for i, band in bands key i { <span class="heading">{band.label(origin)}</span> }
      for unit_type in UnitType.all {
        <span class="heading type">{unit_type.label}</span>
        for i, finding in findings key i {
          if finding.unit_type != unit_type { continue }
          is_chosen = finding.selection() == selection
          <Cell
            finding={finding}
            origin={origin}
            is_chosen={is_chosen}
            on.press={on.choose(if is_chosen { Selection {} } else { finding.selection() })}
          />
        }
      }
    </div>
    <p class="summary">{summary(findings, origin)}</p>
  </section>
}

view Cell(finding: Finding, origin: Origin, is_chosen: Bool, on.press) {
  verdict = finding.payoff.verdict()
  gain = if verdict == :too_few { "–" } else { signed_dollars(finding.payoff.gain()) }

  <button
    class="plain cell verdict-{verdict.name()}"
    aria-label="{finding.name(origin)}: {gain}, {finding.outcome()}"
    aria-pressed={is_chosen}
    on.click={on.press()}
  >
    <strong>{gain}</strong>
    <small>{finding.outcome()}</small>
  </button>
}
