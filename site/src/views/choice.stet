// A row of buttons, of which one is chosen.
pub view Choice<T: Equal + Owned + Copy>(title: Str, options: [T], edit chosen: T, label: view(T)) {
  <div class="choice" role="group" aria-label={title}>
    <span class="caption">{title}</span>
    <div class="segmented">
      for i, option in options key i {
        <button aria-pressed={option == @chosen} on.click={@chosen = option}>label(option)</button>
      }
    </div>
  </div>
}
