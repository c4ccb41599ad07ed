// What became of the selected increases, including those that no figure counts.
import ../origin { Origin }
import ../selection { Count }
import ../study { Reason }

// `has_special` is about the whole study, so that its line doesn't come and go under the brush.
pub view Tally(count: Count, origin: Origin, has_special: Bool) {
  <dl class="tally">
    <Line label="Increases selected" number={count.all()}/>
    for reason in reasons_shown(origin, has_special) {
      <Line label={reason.label} number={count.left_out_for(reason)} sign="−"/>
    }
    <Line label="Pairs compared" number={count.paired}/>
  </dl>
}

// The reasons that any facility can have come first, so their lines stay put when a file is opened.
fn reasons_shown(origin: Origin, has_special: Bool) -> List<Reason> {
  var reasons: List<Reason> = [:no_match, :too_recent]
  if origin == :own { reasons.push(:not_first) }
  if has_special { reasons.push(:special) }
  reasons
}

view Line(label: Str, number: Int, sign: Str = "") {
  <div><dt>{label}</dt><dd>"{if number == 0 { "" } else { sign }}{number.with_commas()}"</dd></div>
}
