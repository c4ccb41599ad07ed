// Reads an owner's CSV file into rows, and checks each row by itself.
import csv
import unicode
import ./calendar { Day, days_in_month }
import ./cells { is_split_amount, read_amount, read_day, read_mark, read_month, read_size }
import ./refusal { Problem, Refusal, most_rows }
import ./units { Rent, Review, UnitType }

const a_date = "a real date, written like 2024-03-16"
const an_amount = "an amount like 95 or $1,095.50, above zero and under $100,000"
const mend_commas = "Remove any extra comma, and put quotes around any value that has one."

pub table Column | form: Str {
  unit           | "any label"
  size           | "5x5, 5x10, 10x10, 10x15 or 10x20"
  tenant         | "any name"
  moved_in       | a_date
  moved_out      | a_date
  rent           | an_amount
  review         | "a month, written like 2024-03"
  new_rent       | an_amount
  special        | "yes, no or blank"
}

// What one row says of a tenancy.
pub data Entry {
  unit: Text,
  unit_type: UnitType,
  tenant: Text,
  moved_in: Day,
  moved_out: Day?,
  rent: Rent,
  review: Review?,
  is_special: Bool = false,
}

pub data Row { line: Int, entry: Entry }
pub data SkippedRow { line: Int, unit: Text }

// Each row that isn't blank is in just one of these.
pub data Sheet {
  rows: List<Row> = [],
  skipped: List<SkippedRow> = [],
  problems: List<Problem> = [],
}

// `places` has the position of each Column among the file's `width` columns. Only `special` may
// have none.
data Headings { places: List<Size?>, width: Size }

data BadRow { reason: Text }

pub fn read_sheet(text: Str) -> Sheet fails Refusal {
  lines = text.replace("\r\n", "\n").replace("\r", "\n")

  // A note may have a quote in it, as in 5" pipe.
  strict = csv.repair(lines, ',', csv.Leniency { quotes: :allow_bare, trim_around_quotes: true })
  var reader = csv.line_reader(','), sheet = Sheet {}
  var headings: Headings? = none
  reader.max_row_bytes = strict.size + 1
  for line in strict.split('\n') {
    match reader.add_line(line) {
      :need_input => {}
      :invalid(kind) => sheet.add_unreadable(reader.error_line(), kind)
      :row => if reader.row.any(cell => not unicode.trim(cell).is_empty()) {
        if headings is some(known) {
          sheet.add(reader.line, reader.row, known)
        } else {
          headings = read_headings(reader.line, reader.row)
        }
      }
    }

    // Nothing below can be made sense of without the headings.
    if headings is none and not sheet.problems.is_empty() { fail Refusal.of(sheet.problems) }
    if sheet.row_count() > most_rows { fail Refusal.too_many_rows }
  }

  if reader.end() is :invalid(kind) { sheet.add_unreadable(reader.error_line(), kind) }
  if headings is none and sheet.problems.is_empty() { fail Refusal.empty }
  sheet
}

fn read_headings(line: Int, cells: [Text]) -> Headings fails Refusal {
  names = cells.map(cell => unicode.trim(cell).lower_ascii())
  var places = List<Size?>(), faults = List<Text>()
  for column in Column.all {
    place = names.find_where(name => name == column.name)
    places.push(place)
    if place is none and column != :special { faults.push("There's no {column.name} column.") }
    if names.count(name => name == column.name) > 1 {
      faults.push("There's more than one {column.name} column.")
    }
  }

  if not faults.is_empty() {
    fail Refusal.of([Problem { line, reason: faults.join(" ") }])
  }

  Headings { places, width: cells.size }
}

fn Sheet.row_count(self) -> Int { @rows.size + @skipped.size + @problems.size }

fn Sheet.add_unreadable(edit self, line: Int, kind: csv.ErrorKind) {
  @problems.push(Problem { line, reason: "This isn't CSV, since {kind.message()}." })
}

fn Sheet.add(edit self, line: Int, row: [Text], headings: Headings) {
  // Some programs leave off the blank cells at the end of a row.
  cells = headings.places.map(place => if place is some(at) {
    unicode.trim(row.get(at) else "")
  } else {
    ""
  })

  _ = {
    if row.size > headings.width {
      fail BadRow { reason: "It has more values than there are headings. {mend_commas}" }
    }

    for column in [Column.rent, Column.new_rent] { check_unsplit(row, headings, column) }
    match read_size(needed(cells, :size)) {
      some(unit_type) => @rows.push(Row { line, entry: read_entry(cells, unit_type) })
      none => {
        check_has_no_size(row)
        @skipped.push(SkippedRow { line, unit: cells[Int(Column.unit)] })
      }
    }
  } catch bad {
    @problems.push(Problem { line, reason: bad.reason })
  }
}

// A stray comma moves another value under size, and skipping that row would show its unit as empty.
fn check_has_no_size(row: [Text]) fails BadRow {
  if row.filter_map(cell => read_size(unicode.trim(cell))).first() is some(size) {
    fail BadRow {
      reason: "It has {size.label} in another column, and not under size. {mend_commas}",
    }
  }
}

// An amount that's split at its comma may only fill a blank that the row left off, so counting the
// row's values isn't enough.
fn check_unsplit(row: [Text], headings: Headings, column: Column) fails BadRow {
  at = headings.places[Int(column)] else return
  (amount, next) = (unicode.trim(row.get(at) else ""), unicode.trim(row.get(at + 1) else ""))
  if is_split_amount(amount, next) {
    fail BadRow {
      reason: "Under {column.name}, \"{amount},{next}\" looks split at its comma. "
        + "Put quotes around an amount with a comma, or write a real $1 as 1.00.",
    }
  }
}

// `cells` are in the order of the Columns.
fn read_entry(cells: [Str], unit_type: UnitType) -> Entry fails BadRow {
  var entry = Entry {
    unit: needed(cells, :unit),
    unit_type,
    tenant: needed(cells, :tenant),
    moved_in: value(cells, :moved_in, read_day),
    moved_out: if is_blank(cells, :moved_out) { none } else { value(cells, :moved_out, read_day) },
    rent: value(cells, :rent, read_amount),
    review: none,
    is_special: not is_blank(cells, :special) and value(cells, :special, read_mark),
  }

  if entry.moved_out is some(day) and day <= entry.moved_in {
    fail BadRow { reason: "The move-out isn't after the move-in.{note_on_31st(cells)}" }
  }

  if is_blank(cells, :review) and is_blank(cells, :new_rent) { return entry }
  review = Review {
    month: value(cells, :review, read_month),
    rent: value(cells, :new_rent, read_amount),
  }

  start = review.month * days_in_month
  if start <= entry.moved_in {
    fail BadRow {
      reason: "The review's month doesn't begin after the move-in.{note_on_31st(cells)}",
    }
  }

  if entry.moved_out is some(day) and start > day + days_in_month {
    fail BadRow { reason: "The review's month begins more than 30 days after the move-out." }
  }

  entry.review = review
  entry
}

fn note_on_31st(cells: [Str]) -> Str {
  if cells[Int(Column.moved_in)].ends_with("-31") { " A 31st counts as the next 1st." } else { "" }
}

fn is_blank(cells: [Str], column: Column) -> Bool { cells[Int(column)].is_empty() }

fn needed(cells: [Str], column: Column) -> Str fails BadRow {
  if is_blank(cells, column) {
    fail BadRow { reason: "There's nothing under {column.name}." }
  }

  cells[Int(column)]
}

fn value<T: Owned>(cells: [Str], column: Column, read_cell: fn(Str) -> T?) -> T fails BadRow {
  cell = needed(cells, column)
  read_cell(cell) else {
    shown = if cell.size > 40 { "{cell.first_bytes(40)}…" } else { Text(cell) }
    fail BadRow { reason: "Under {column.name}, \"{shown}\" isn't {column.form}." }
  }
}
