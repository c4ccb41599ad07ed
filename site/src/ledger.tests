import random
import ./calendar { month_code, month_name }
import ./files {
  bad_example, complaints, example, headings, ledger_in, twenty_pairs, two_pair_example,
  untidy_example,
}
import ./listing { who }
import ./samples { Sketch, sketched_facility }
import ./study { Side, Study }
import ./units { Review, UnitType }

fn facility_in(text: Str) -> Facility { ledger_in(text).facility }

fn incomes(side: Side) -> List<Int> { side.months.map(month => Int(month.income)) }

fn empty_days(side: Side) -> Int { side.months.sum(month => month.empty_days) }

test "the owner's example has a pair, a later increase and one with no match" {
  ledger = ledger_in(each(Text(example), untidy_example()))
  facility = ledger.facility
  expect facility.units.size == 6 and ledger.skipped == 1
  expect month_name(facility.records_end - 1) == "Mar 2025"

  study = Study(facility, 12)
  [ames] = study.pairs else panic("there are {study.pairs.size} pairs")
  expect who(facility, ames.unchanged.case) == "Cruz, 10×10 #A2" and ames.raised.case.increase == 7
  expect incomes(ames.raised) == [9_500, 9_500, 9_500, 3_166, 0, 3_300] + List.filled(6, 9_900)
  expect empty_days(ames.raised) == 70 and incomes(ames.unchanged).sum() == 113_400
  expect ames.raised.months.find_where(month => month.has_left) == 3

  [cruz, egan] = study.left_out else panic("{study.left_out.size} are left out")
  expect cruz.reason == :not_first and cruz.case.increase == 10
  expect egan.reason == :no_match and egan.case.increase == 35
}

test "a tenant who leaves on notice of an increase is paired, and pays none of it" {
  facility = facility_in(two_pair_example())
  egan = Study(facility, 12).pairs[1]
  expect who(facility, egan.unchanged.case) == "Fox, 5×5 #B8"
  expect egan.raised.case.increase == 35 and egan.raised.case.stay == 13
  expect egan.raised.months[0].has_left and incomes(egan.raised).sum() == 0
}

test "a unit that changes hands in a day has no empty days" {
  side = Study(facility_in(example.replace("2024-08-21", "2024-06-11")), 12).pairs[0].raised
  expect incomes(side)[3] == 9_766 and empty_days(side) == 0
}

test "bad rows and clashes are listed together" {
  expect complaints(bad_example()) == [
    "Line 3: This tenancy overlaps the one on line 2.",
    `Line 6: Under moved_in, "2022-02-30" isn't a real date, written like 2024-03-16.`,
    "Line 7: The review's month begins more than 30 days after the move-out.",
  ]
}

expect complaints(headings) == ["It has no tenancies below its headings."]

expect complaints("{headings}\nP1,10x30,Gray,2020-05-01,,250,,")
  == ["It has no tenancies of the five sizes, and 1 row of other sizes."]

test "the records end with the month before the latest move-in that's kept" {
  (day, last) =
    each(("2025-01-05", "Dec 2024"), ("2024-12-31", "Dec 2024"), ("2024-12-30", "Nov 2024"))
  text = "{twenty_pairs(day)}\nP1,10x30,Gray,2026-05-01,,250,,"
  expect month_name(facility_in(text).records_end - 1) == last
}

test "the records never run past last month, and a 31st only counts as the next 1st in the file" {
  (moved_in, today, last) = each(
    ("2025-01-05", "2025-02-01", "Dec 2024"),
    ("2025-01-30", "2025-01-01", "Dec 2024"),
    ("2025-01-05", "2024-12-31", "Nov 2024"),
    ("2024-12-31", "2024-12-31", "Nov 2024"),
    ("2024-12-31", "2025-01-01", "Dec 2024"),
    ("9999-12-31", "2026-06-15", "May 2026"),
    ("2025-01-05", "2020-01-01", "Dec 2019"),
  )
  facility = ledger_in(twenty_pairs(moved_in), today: today).facility
  expect month_name(facility.records_end - 1) == last and facility.units.size == 41
}

test "shorter labels come first, and then character order" {
  labels: List<Text> = ["9", "B", "b", "É", "10", "A2", "～2", "😀2", "A10"]
  rows = labels.reversed().map(label => Text("{label},5x5,Ames,2023-03-01,,89,,"))
  expect facility_in("{headings}\n{rows.join("\n")}").units.map(unit => unit.label) == labels
}

// February is short of days, so a sketch's 29th and 30th of it can't be written as dates.
fn date(day: Int) -> Text? {
  if day % 360 is 58 | 59 { return none }
  "{2023 + day / 360}-{(day % 360 / 30 + 1).zero_pad(2)}-{(day % 30 + 1).zero_pad(2)}"
}

fn amount(cents: Int) -> Text { "{cents / 100}.{(cents % 100).zero_pad(2)}" }

// Returns a tenancy's rows, and what they should be read as, with its month 0 as January 2023.
fn written(unit: Unit, tenancy: Tenancy) -> (List<Text>, Tenancy)? {
  moved_out = try tenancy.moved_out
  reviews = tenancy.reviews.map(review => Review { ..review, month: review.month + 2023 * 12 })
  mark = if tenancy.is_special { "yes" } else { "" }
  start =
    "{mark},{unit.label},{unit.unit_type.label},{tenancy.tenant},{try date(tenancy.moved_in)},"
      + "{try date(moved_out)},{amount(tenancy.rent)}"
  var rows = reviews.map(review => Text("{start},{month_code(review.month)},{amount(review.rent)}"))
  if rows.is_empty() { rows.push("{start},,") }
  shift = 2023 * 360
  (
    rows,
    Tenancy {
      ..tenancy,
      moved_in: tenancy.moved_in + shift,
      moved_out: moved_out + shift,
      reviews,
    },
  )
}

test "a facility that's written out comes back whole, in whatever order its rows are" (
  sketch: Sketch,
  seed: Int,
) {
  var rows = List<Text>(), expected = List<(Text, UnitType, List<Tenancy>)>()
  for unit in sketched_facility(sketch).units {
    tenancies = unit.tenancies.filter_map(tenancy => written(unit, tenancy))
    rows.append(tenancies.flat_map(tenancy => tenancy.0))
    if not tenancies.is_empty() {
      expected.push((unit.label, unit.unit_type, tenancies.map(tenancy => tenancy.1)))
    }
  }

  if rows.is_empty() { return }
  var rng = random.new(seed)
  rng.shuffle(edit rows)
  facility = facility_in("special,{headings}\n{rows.join("\n")}")
  expect facility.units.map(unit => (unit.label, unit.unit_type, unit.tenancies)) == expected
}
