// A pair of scales, with coins for the extra rent and empty units for the extra vacancy.
import ../figures { signed_dollars }
import ../weighing { Weighing }

const arm = 78.0
const steepest_degrees = 14.0

// A pan's ten blocks make a pyramid, and these are their columns and rows.
const pyramid: List<(F64, F64)> = [
  (-0.5, 0.0), (0.5, 0.0), (-1.5, 0.0), (1.5, 0.0), (0.0, 1.0),
  (-1.0, 1.0), (1.0, 1.0), (-0.5, 2.0), (0.5, 2.0), (0.0, 3.0),
]

pub view Scales(weighing: Weighing) {
  // The square root lets a small difference be seen.
  live degrees = -steepest_degrees * weighing.lean().abs().sqrt().copysign(weighing.lean())
  live drop = -arm * @degrees.to_radians().sin()

  <figure class="scales" class.undecided={not weighing.has_verdict}>
    <svg viewBox="-125 -72 250 106" aria-hidden="true">
      <path class="stand" d="M0 0 L-15 32 H15 Z"/>
      <line class="beam" x1={-arm} x2={arm} style.rotate="{@degrees}deg"/>
      <circle class="pivot" r="4.5"/>
      <Pan x={-arm} y={@drop} blocks={weighing.blocks(weighing.extra_rent, pyramid.size)} is_rent/>
      <Pan x={arm} y={-@drop} blocks={weighing.blocks(weighing.extra_vacancy, pyramid.size)}/>
    </svg>
    <dl>
      <Amount
        dollars={weighing.extra_rent}
        more="Extra rent while occupied"
        less="Less rent while occupied"
      />
      <Amount
        dollars={-weighing.extra_vacancy}
        more="Saved on empty weeks"
        less="Lost to empty weeks"
      />
    </dl>
  </figure>
}

view Pan(x: F64, y: F64, blocks: Int, is_rent: Bool = false) {
  <g class="pan" style.translate="{x}px {y}px">
    <path d="M0 0 V-8 M-36 -8 H36"/>
    for i, place in pyramid[..blocks] key i {
      (left, top) = (place.0 * 16.0 - 7.0, -20.0 - place.1 * 11.0)
      if is_rent {
        <rect class="coin" x={left} y={top} width="14" height="10" rx="5"/>
      } else {
        <rect class="vacancy" x={left + 0.5} y={top + 0.5} width="13" height="9" rx="1"/>
      }
    }
  </g>
}

view Amount(dollars: Int, more: Str, less: Str) {
  <div class={if dollars < 0 { "verdict-lost" } else { "verdict-paid" }}>
    <dt>
      if dollars < 0 { {less} } else { {more} }
    </dt>
    <dd>{signed_dollars(100.0 * F64(dollars))}</dd>
  </div>
}
