// A row of storage doors, one for each type of unit. The chosen one rolls up.
import ../units { UnitType }

pub view Doors(edit chosen: UnitType?) {
  <div class="picker" role="group" aria-label="Unit type">
    <div class="picker-title">
      <h2>"Unit type"</h2>
      <button class="link" disabled={@chosen is none} on.click={@chosen = none}>"All types"</button>
    </div>
    <div class="doors">
      for unit_type in UnitType.all {
        <button
          class="plain door {unit_type.name}"
          class.dimmed={@chosen is not none and @chosen != unit_type}
          aria-label="{unit_type.label} {unit_type.nickname}"
          aria-pressed={@chosen == unit_type}
          on.click={@chosen = if @chosen == unit_type { none } else { unit_type }}
        >
          <span class="frame"><Boxes/><span class="shutter"></span></span>
          <strong>{unit_type.label}</strong>
          <small>{unit_type.nickname}</small>
        </button>
      }
    </div>
  </div>
}

view Boxes() {
  <svg viewBox="0 0 30 24" aria-hidden="true">
    <path d="M1 12h14v12H1zM16 15h13v9H16zM4 2h11v9.3H4z" fill="#d8a86b"/>
    <path d="M7 12h2v4H7zM21.5 15h2v3h-2zM8.5 2h2v3h-2z" fill="#f3dcb6"/>
  </svg>
}
