// The columns of an owner's file, and how a row's values are found under them.
import unicode
import ./refusal { BadRow, Problem, Refusal }

const a_date = "a real date, written like 2024-03-16"
const an_amount = "an amount like 95 or $1,095.50, above zero and under $100,000"

pub table Column | form: Str {
  unit           | "any label"
  size           | "5x5, 5x10, 10x10, 10x15 or 10x20"
  tenant         | "any name"
  moved_in       | a_date
  moved_out      | a_date
  rent           | an_amount
  review         | "a month, written like 2024-03"
  new_rent       | an_amount
  special        | "yes, no or blank"
}

// `places` has the position of each Column among the file's `width` columns. Only `special` may
// have none.
pub type Headings { places: List<Size?>, width: Size }

pub fn read_headings(line: Int, cells: [Text]) -> Headings fails Refusal {
  names = cells.map(cell => unicode.trim(cell).lower_ascii())
  var places = List<Size?>(), faults = List<Text>()
  for column in Column.all {
    place = names.find_where(name => name == column.name)
    places.push(place)
    if place is none and column != :special { faults.push("There's no {column.name} column.") }
    if names.count(name => name == column.name) > 1 {
      faults.push("There's more than one {column.name} column.")
    }
  }

  if not faults.is_empty() {
    fail Refusal.of([Problem { line, reason: faults.join(" ") }])
  }

  Headings { places, width: cells.size }
}

// A row as it was written, with its `cells` in the file's order. A value is a cell without the
// spaces around it.
pub type RawRow { cells: [Text], headings: read Headings }

pub fn RawRow.new(cells: [Text], headings: Headings) -> RawRow { RawRow { cells, headings } }

// Some programs leave off the blank cells at the end of a row.
fn RawRow.value_at(self, place: Size) -> Str { unicode.trim(@cells.get(place) else "") }

pub fn RawRow.under(self, column: Column) -> Str {
  @value_at(@headings.places[Int(column)] else return "")
}

// Returns the value that's just to the right of a column's.
pub fn RawRow.after(self, column: Column) -> Str {
  @value_at((@headings.places[Int(column)] else return "") + 1)
}

// Returns the first value that can be read in this way, whatever it's under.
pub fn RawRow.find<T: Owned>(self, read_value: fn(Str) -> T?) -> T? {
  for place in 0..@cells.size {
    if read_value(@value_at(place)) is some(found) { return found }
  }

  none
}

pub fn RawRow.is_too_wide(self) -> Bool { @cells.size > @headings.width }

pub fn RawRow.is_blank(self, column: Column) -> Bool { @under(column).is_empty() }

pub fn RawRow.needed(self, column: Column) -> Str fails BadRow {
  value = @under(column)
  if value.is_empty() { fail nothing_under(column) }
  value
}

pub fn nothing_under(column: Column) -> BadRow {
  BadRow { reason: "There's nothing under {column.name}." }
}

pub fn RawRow.parse<T: Owned>(self, column: Column, read_value: fn(Str) -> T?) -> T fails BadRow {
  @parse_unless_blank(column, read_value) else fail nothing_under(column)
}

pub fn RawRow.parse_unless_blank<T: Owned>(self, column: Column, read_value: fn(Str) -> T?) -> T?
    fails BadRow {
  value = @under(column)
  if value.is_empty() { return none }
  if read_value(value) is some(parsed) { return parsed }
  shown = if value.size > 40 { "{value.first_bytes(40)}…" } else { Text(value) }
  fail BadRow { reason: "Under {column.name}, \"{shown}\" isn't {column.form}." }
}
