// The pairs and the increases that were left out, as rows for a table.
import fields
import ./calendar { days_in_month, month_code, month_name }
import ./facility { Facility }
import ./figures { dollars }
import ./matching { Case }
import ./study { LeftOut, Pair, Side }

// `position` is the pair's place in the list that the rows were made from.
pub data PairRow { position: Int, date: Text, percent: Int, gain: Int }
pub PairRow is fields.Fields

pub fn pair_rows(pairs: [Pair]) -> List<PairRow> {
  List.filled_by(pairs.size, position => {
    pair = pairs[position]
    case = pair.raised.case
    PairRow {
      position,
      date: month_code(case.start),
      percent: percent_of(case),
      gain: income_of(pair.raised) - income_of(pair.unchanged),
    }
  })
}

pub data LeftOutRow {
  position: Int,
  tenant: Text,
  start: Int,
  stay: Int,
  percent: Int,
  reason: Text,
}

pub LeftOutRow is fields.Fields

pub fn left_out_rows(facility: Facility, left_out: [LeftOut]) -> List<LeftOutRow> {
  List.filled_by(left_out.size, position => {
    left = left_out[position]
    LeftOutRow {
      position,
      tenant: who(facility, left.case),
      start: left.case.start,
      stay: left.case.stay,
      percent: percent_of(left.case),
      reason: left.reason.label,
    }
  })
}

fn percent_of(case: Case) -> Int { case.increase else panic("only increases are listed") }

pub fn income_of(side: Side) -> Int { side.months.sum(outcome => Int(outcome.income)) }

pub fn who(facility: Facility, case: Case) -> Text {
  unit = facility.units[case.unit]
  "{unit.tenancies[case.tenancy].tenant}, {unit.unit_type.label} #{unit.label}"
}

pub fn situation(case: Case) -> Text {
  "{month_name(case.start)} · {case.stay.with_noun("month")} in · {dollars(F64(case.rent))}"
}

// Who was in a unit, as against the tenant who was reviewed.
pub table Occupant | label: Str {
  same             | "the same tenant"
  nobody           | "empty"
  later            | "a later tenant"
}

pub data Stretch { occupant: Occupant, days: Int }

// Returns who had a case's unit, from the start of a month to its end. `after` is how many months
// have passed since the review.
pub fn stretches(facility: Facility, case: Case, after: Size) -> List<Stretch> {
  month = case.start + after
  var found = List<Stretch>(), day = month * days_in_month
  for at, tenancy in facility.units[case.unit].tenancies {
    days = tenancy.days_in(month)
    if days == 0 { continue }
    wait = max(tenancy.moved_in - day, 0)
    if wait > 0 { found.push(Stretch { occupant: :nobody, days: wait }) }
    found.push(Stretch { occupant: if at == case.tenancy { :same } else { :later }, days })
    day += wait + days
  }

  rest = (month + 1) * days_in_month - day
  if rest > 0 { found.push(Stretch { occupant: :nobody, days: rest }) }
  found
}

pub fn month_story(side: Side, after: Size, parts: [Stretch]) -> Text {
  occupants: Text = match parts {
    [only] => only.occupant.label
    [first, last] if first.occupant == :nobody =>
      "{last.occupant.label} after {first.days.with_noun("empty day")}"
    else =>
      parts.map(part => "{part.occupant.label} for {part.days.with_noun("day")}").join(", then ")
  }

  "{month_name(side.case.start + after)}: {occupants}, {dollars(F64(side.months[after].income))}"
}
