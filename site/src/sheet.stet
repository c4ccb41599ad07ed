// Reads an owner's CSV file into rows, and checks each row by itself.
import csv
import unicode
import ./cells { read_size }
import ./columns { Headings, RawRow, nothing_under, read_headings }
import ./commas { check_commas }
import ./entry { Entry, entry_in }
import ./refusal { BadRow, Problem, Refusal, most_rows }

pub data Row { line: Int, entry: Entry }
pub data SkippedRow { line: Int, unit: Text }

// Each row that isn't blank is in just one of these.
pub data Sheet {
  rows: List<Row> = [],
  skipped: List<SkippedRow> = [],
  problems: List<Problem> = [],
}

pub fn read_sheet(text: Str) -> Sheet fails Refusal {
  lines = text.replace("\r\n", "\n").replace("\r", "\n")

  // A note may have a quote in it, as in 5" pipe.
  strict = csv.repair(lines, ',', csv.Leniency { quotes: :allow_bare, trim_around_quotes: true })
  var reader = csv.line_reader(','), sheet = Sheet {}
  var headings: Headings? = none
  reader.max_row_bytes = strict.size + 1
  for line in strict.split('\n') {
    match reader.add_line(line) {
      :need_input => {}
      :invalid(kind) => sheet.add_unreadable(reader.error_line(), kind)
      :row => if reader.row.any(cell => not unicode.trim(cell).is_empty()) {
        if headings is some(known) {
          sheet.add(reader.line, RawRow(reader.row, known))
        } else {
          headings = read_headings(reader.line, reader.row)
        }
      }
    }

    // Nothing below can be made sense of without the headings.
    if headings is none and not sheet.problems.is_empty() { fail Refusal.of(sheet.problems) }
    if sheet.row_count() > most_rows { fail Refusal.too_many_rows }
  }

  if reader.end() is :invalid(kind) { sheet.add_unreadable(reader.error_line(), kind) }
  if headings is none and sheet.problems.is_empty() { fail Refusal.empty }
  sheet
}

fn Sheet.row_count(self) -> Int { @rows.size + @skipped.size + @problems.size }

fn Sheet.add_unreadable(edit self, line: Int, kind: csv.ErrorKind) {
  @problems.push(Problem { line, reason: "This isn't CSV, since {kind.message()}." })
}

fn Sheet.add(edit self, line: Int, row: RawRow) {
  _ = @keep_or_skip(line, row) catch bad { @problems.push(Problem { line, reason: bad.reason }) }
}

// A row is refused for its first fault. Its commas come first, since no value can be trusted if one
// has strayed.
fn Sheet.keep_or_skip(edit self, line: Int, row: RawRow) fails BadRow {
  size = read_size(row.under(:size))
  is_other_size = size is none and not row.is_blank(:size)
  check_commas(row, is_other_size)
  if is_other_size {
    @skipped.push(SkippedRow { line, unit: row.under(:unit) })
  } else {
    @rows.push(Row { line, entry: entry_in(row, size else fail nothing_under(:size)) })
  }
}
