// Finds the rows of a file that can't be true together. Each problem is on one line, and names the
// other.
import ./calendar { Day, Month, month_code }
import ./columns { Column }
import ./entry { Entry }
import ./refusal { Problem }
import ./sheet { Row, Sheet }

pub fn clashes(sheet: Sheet) -> List<Problem> {
  var problems = List<Problem>()
  units = sheet.rows.group_by(row => row.entry.unit)
  for _, rows in units { problems.append(clashes_in_unit(rows)) }

  // If these were only skipped, their units would seem to have been empty.
  for skipped in sheet.skipped {
    rows = units.get(skipped.unit) else continue
    problems.push(two_sizes(skipped.line, rows[0]))
  }

  problems
}

fn two_sizes(line: Int, first: Row) -> Problem {
  size = first.entry.unit_type.label
  Problem { line, reason: "This unit has two sizes, since it's {size} on line {first.line}." }
}

fn clashes_in_unit(rows: [Row]) -> List<Problem> {
  resized = rows.filter(row => row.entry.unit_type != rows[0].entry.unit_type)
  var problems = resized.map(row => two_sizes(row.line, rows[0]))
  by_date = rows.sorted_by(row => row.entry.moved_in)

  // Of the tenancies so far, this is the one that ends last.
  var longest: Row? = none
  for tenancy in by_date.chunks_by(row => row.entry.moved_in) {
    first = tenancy[0]
    problems.append(clashes_in_tenancy(tenancy))
    if longest is some(earlier) {
      if lasts_beyond(earlier.entry, first.entry.moved_in) {
        reason = "This tenancy overlaps the one on line {earlier.line}."
        problems.push(Problem { line: first.line, reason })
      }

      end = earlier.entry.moved_out else continue
      if not lasts_beyond(first.entry, end) { continue }
    }

    longest = first
  }

  problems
}

fn lasts_beyond(entry: Entry, day: Day) -> Bool {
  moved_out = entry.moved_out else return true
  moved_out > day
}

fn clashes_in_tenancy(rows: [Row]) -> List<Problem> {
  var problems = List<Problem>(), review_lines = Map<Month, Int>()
  for row in rows {
    if difference(row.entry, rows[0].entry) is some(column) {
      fault: Text = if column == :special {
        "only one of them is marked special"
      } else {
        "another {column.name}"
      }

      reason = "It has the unit and move-in of line {rows[0].line}, but {fault}."
      problems.push(Problem { line: row.line, reason })
    }

    review = row.entry.review else continue
    first_line = review_lines.get_or_insert(review.month, row.line)
    if first_line != row.line {
      reason = "The review in {month_code(review.month)} is already on line {first_line}."
      problems.push(Problem { line: row.line, reason })
    }
  }

  problems
}

fn difference(one: Entry, other: Entry) -> Column? {
  if one.tenant != other.tenant { return :tenant }
  if one.moved_out != other.moved_out { return :moved_out }
  if one.rent != other.rent { return :rent }
  if one.is_special != other.is_special { :special } else { none }
}
