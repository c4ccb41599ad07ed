// One measure, for both groups.
import ../facility { Group }
import ../measures { Measure, Reading }
import ../payoff { Payoff }
import ../plot { Axis, x_of }
import ./chart { Chart, Dot, month_to_read }

pub view MeasurePanel(measure: Measure, payoff: Payoff) {
  live raised = measure.series(payoff, payoff.raised)
  live unchanged = measure.series(payoff, payoff.unchanged)
  live axis = Axis.around(@raised + @unchanged, measure.least_step)
  live month = month_to_read(payoff.months())

  <section class="panel figure {measure.name}">
    <hgroup><h2>{measure.title}</h2><p>{measure.caption(@month)}</p></hgroup>
    <dl>
      <Figure group={:raised} reading={measure.reading(payoff, payoff.raised, @month)}/>
      <Figure group={:unchanged} reading={measure.reading(payoff, payoff.unchanged, @month)}/>
    </dl>
    <Chart label={measure.title} axis={@axis} months={payoff.months()}>
      view tick_label(value) { {measure.tick_label(value)} }
      view marks() {
        x = x_of(@month, payoff.months())
        <Dot class="unchanged" x={x} y={@axis.y(@unchanged[@month])}/>
        <Dot class="raised" x={x} y={@axis.y(@raised[@month])}/>
      }
      <path class="gap" d={@axis.area_between(@raised, @unchanged)}/>
      <path class="line unchanged" d={@axis.line(@unchanged)}/>
      <path class="line raised" d={@axis.line(@raised)}/>
    </Chart>
  </section>
}

view Figure(group: Group, reading: Reading) {
  <div class={group.name}>
    <dt>{group.label}</dt>
    <dd class="reading">{reading.figure}</dd>
    <dd class="note">{reading.note}</dd>
  </div>
}
