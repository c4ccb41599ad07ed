// What one row of an owner's file says of a tenancy, and whether its dates can be true.
import ./calendar { Day, days_in_month }
import ./cells { read_amount, read_day, read_mark, read_month }
import ./columns { RawRow }
import ./refusal { BadRow }
import ./units { Rent, Review, UnitType }

pub data Entry {
  unit: Text,
  unit_type: UnitType,
  tenant: Text,
  moved_in: Day,
  moved_out: Day?,
  rent: Rent,
  review: Review?,
  is_special: Bool = false,
}

// A row is refused for its first fault, so its stay is judged before its review is read.
pub fn entry_in(row: RawRow, unit_type: UnitType) -> Entry fails BadRow {
  var entry = read_tenancy(row, unit_type)
  check_stay(entry, row)
  entry.review = read_review(row)
  check_review(entry, row)
  entry
}

fn read_tenancy(row: RawRow, unit_type: UnitType) -> Entry fails BadRow {
  Entry {
    unit: row.needed(:unit),
    unit_type,
    tenant: row.needed(:tenant),
    moved_in: row.parse(:moved_in, read_day),
    moved_out: row.parse_unless_blank(:moved_out, read_day),
    rent: row.parse(:rent, read_amount),
    review: none,
    is_special: row.parse_unless_blank(:special, read_mark) else false,
  }
}

fn read_review(row: RawRow) -> Review? fails BadRow {
  if row.is_blank(:review) and row.is_blank(:new_rent) { return none }
  Review { month: row.parse(:review, read_month), rent: row.parse(:new_rent, read_amount) }
}

fn check_stay(entry: Entry, row: RawRow) fails BadRow {
  if entry.moved_out is some(day) and day <= entry.moved_in {
    fail BadRow { reason: "The move-out isn't after the move-in.{note_on_31st(row)}" }
  }
}

fn check_review(entry: Entry, row: RawRow) fails BadRow {
  review = entry.review else return
  start = review.month * days_in_month
  if start <= entry.moved_in {
    fail BadRow { reason: "The review's month doesn't begin after the move-in.{note_on_31st(row)}" }
  }

  if entry.moved_out is some(day) and start > day + days_in_month {
    fail BadRow { reason: "The review's month begins more than 30 days after the move-out." }
  }
}

fn note_on_31st(row: RawRow) -> Str {
  if row.under(:moved_in).ends_with("-31") { " A 31st counts as the next 1st." } else { "" }
}
