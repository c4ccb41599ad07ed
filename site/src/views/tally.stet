// What became of the selected increases, including those that no figure counts.
import ../origin { Origin }
import ../selection { Count }
import ../study { Reason }

// `has_special` is about the whole study, so that its line doesn't come and go under the brush.
pub view Tally(count: Count, origin: Origin, has_special: Bool) {
  <dl class="tally">
    <Line label="Increases selected" number={count.all()}/>
    <Line label={Reason.no_match.label} number={count.no_match} sign="−"/>
    <Line label={Reason.too_recent.label} number={count.too_recent} sign="−"/>
    if origin == :own {
      <Line label={Reason.not_first.label} number={count.not_first} sign="−"/>
    }
    if has_special {
      <Line label={Reason.special.label} number={count.special} sign="−"/>
    }
    <Line label="Pairs compared" number={count.paired}/>
  </dl>
}

view Line(label: Str, number: Int, sign: Str = "") {
  <div><dt>{label}</dt><dd>"{if number == 0 { "" } else { sign }}{number.with_commas()}"</dd></div>
}
