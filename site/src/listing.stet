// The pairs and the increases that were left out, as rows for a table.
import fields
import ./calendar { days_in_month, month_code, month_name }
import ./facility { Facility }
import ./figures { dollars }
import ./matching { Case }
import ./study { LeftOut, Pair, Side }

// `position` is the pair's place in the list that the rows were made from.
pub data PairRow { position: Int, date: Text, percent: Int, gain: Int }
pub PairRow is fields.Fields

pub fn pair_rows(pairs: [Pair]) -> List<PairRow> {
  List.filled_by(pairs.size, position => {
    pair = pairs[position]
    case = pair.raised.case
    PairRow {
      position,
      date: month_code(case.start),
      percent: percent_of(case),
      gain: income_of(pair.raised) - income_of(pair.unchanged),
    }
  })
}

pub data LeftOutRow { tenant: Text, start: Int, stay: Int, percent: Int, reason: Text }
pub LeftOutRow is fields.Fields

pub fn left_out_rows(facility: Facility, left_out: [LeftOut]) -> List<LeftOutRow> {
  left_out.map(left => LeftOutRow {
    tenant: who(facility, left.case),
    start: left.case.start,
    stay: left.case.stay,
    percent: percent_of(left.case),
    reason: left.reason.label,
  })
}

fn percent_of(case: Case) -> Int { case.increase else panic("only increases are listed") }

pub fn income_of(side: Side) -> Int { side.months.sum(outcome => Int(outcome.income)) }

pub fn who(facility: Facility, case: Case) -> Text {
  unit = facility.units[case.unit]
  "{unit.tenancies[case.tenancy].tenant}, {unit.unit_type.label} #{unit.label}"
}

pub fn situation(case: Case) -> Text {
  "{month_name(case.start)} · {case.stay} months in · {dollars(F64(case.rent))}"
}

// `after` is how many months have passed since the review.
pub fn month_story(side: Side, after: Size) -> Text {
  outcome = side.months[after]
  occupant = match outcome.empty_days {
    0 => if outcome.has_left { "a later tenant" } else { "the same tenant" }
    days if days == days_in_month => "empty"
    days => "a later tenant after {days.with_noun("empty day")}"
  }

  "{month_name(side.case.start + after)}: {occupant}, {dollars(F64(outcome.income))}"
}
