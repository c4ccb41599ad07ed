// How far ahead or behind the raised units were, month by month.
import ../figures { dollars, signed_dollars }
import ../payoff { Payoff }
import ../plot { Axis, x_of }
import ./chart { Chart, Dot, month_to_read }

pub view Payback(payoff: Payoff) {
  live months = payoff.months()
  live gains = [0.0] + payoff.gains.map(gain => payoff.per_pair(gain))
  live margins = payoff.margins.map(margins => [0.0] + margins)
  live edges = @margins.map(margins => edges_around(@gains, margins))
  live axis =
    Axis.around(@edges.map(((highs, lows)) => highs + lows) else @gains, 100.0, steps: 6.0)
  live month = month_to_read(@months)

  <section class="panel figure payback">
    <hgroup>
      <h2>"How soon"</h2>
      <p>"Running gain per unit, by months since the increase"</p>
    </hgroup>
    <p class="running">
      <strong class={tone_of(@gains[@month])}>{signed_dollars(@gains[@month])}</strong>
      " by month {@month}"
      if @margins is some(margins) { ", give or take {dollars(margins[@month])}" }
    </p>
    <Chart label="Running gain" axis={@axis} months={@months}>
      view tick_label(value) { {signed_dollars(value)} }
      view marks() {
        if payoff.verdict() is :paid(ahead) {
          <div class="flag" class.late={2 * ahead > @months} style.left="{x_of(ahead, @months)}%">
            <span>"Ahead from month {ahead}"</span>
          </div>
        }
        <Dot class={tone_of(@gains[@month])} x={x_of(@month, @months)} y={@axis.y(@gains[@month])}/>
      }
      if @edges is some((highs, lows)) {
        <path class="margin" d={@axis.area_between(highs, lows)}/>
      }
      <GainLine axis={@axis} gains={@gains}/>
    </Chart>
    <p class="key">
      <span><i class="verdict-paid"></i>"Ahead"</span>
      <span><i class="verdict-lost"></i>"Behind"</span>
      if @margins is not none { <span><i class="luck"></i>"Margin of error (95%)"</span> }
    </p>
  </section>
}

// Returns the top and the bottom of the margin of error.
fn edges_around(gains: [F64], margins: [F64]) -> (List<F64>, List<F64>) {
  highs = List.filled_by(gains.size, i => gains[i] + margins[i])
  lows = List.filled_by(gains.size, i => gains[i] - margins[i])
  (highs, lows)
}

fn tone_of(gain: F64) -> Literal {
  if gain < 0.0 { "verdict-lost" } else { "verdict-paid" }
}

// The line is drawn in both colors, and each is cut off where it crosses zero.
view GainLine(axis: Axis, gains: [F64]) {
  zero = axis.y(0.0)
  fill = axis.area_between(gains, gains.map(_ => 0.0))

  <clipPath id="above-zero"><rect x="-5" y={zero - 110.0} width="110" height="110"/></clipPath>
  <clipPath id="below-zero"><rect x="-5" y={zero} width="110" height="110"/></clipPath>
  <g class="verdict-paid" clip-path="url(#above-zero)">
    <path class="fill" d={fill}/><path class="line" d={axis.line(gains)}/>
  </g>
  <g class="verdict-lost" clip-path="url(#below-zero)">
    <path class="fill" d={fill}/><path class="line" d={axis.line(gains)}/>
  </g>
}
