import random
import ./files { ames, complaints, headings }
import ./samples { Few }
import ./sheet { read_sheet }
import ./units { UnitType }

fn expect_told_to_quote(text: Str) {
  said = complaints(text)
  expect said.size == 1 and said[0].starts_with("Line 2: ") and said[0].contains("quotes")
}

test "a row with more values than headings is refused, even if the extra one is blank" {
  said = complaints("{headings},notes\n{ames.replace(",95", ",$1,095.50")},")
  expect said.size == 1
    and said[0].starts_with("Line 2: It has more values than there are headings.")
}

test "a split amount is refused with spaces around its halves, and in a row of another size" {
  expect_told_to_quote("{headings}\nA1,{each("10x10", "10x30")},Gray,2020-05-01,, $1 , 250 ")
}

test "a row of another size is refused for too many values, or one of the five sizes as a note" {
  expect_told_to_quote("{headings},notes\nP1,10x30,Gray,,,,,,{each(",", " 5 X 10 ")}")
}

test "a row that's kept may have another size as a note" {
  expect read_sheet("{headings},notes\n{ames},5x5").rows == read_sheet("{headings}\n{ames}").rows
}

// How a file was typed: the seed for its columns' order, how many of them are blank notes, and
// whether its row leaves off the blanks at its end.
data Typing { order: Int, notes: Few, leaves_off_blanks: Bool }

// Writes a file of one row. It's Ames's, but for the changes, which are headings and their values.
fn typed(typing: Typing, changes: [(Str, Str)]) -> Text {
  var columns = Map<Text, Text>()
  for at, heading in headings.split(',').list() { columns[heading] = ames.split(',').list()[at] }
  for at in 0..typing.notes { columns["note {at}"] = "" }
  for (heading, cell) in changes { columns[heading] = cell }

  var names = columns.keys(), rng = random.new(typing.order)
  rng.shuffle(edit names)
  var cells = names.map(name => columns[name])
  while typing.leaves_off_blanks and cells.last() == "" { _ = cells.pop() }
  "{names.join(",")}\n{cells.join(",")}"
}

type Thousands = Int where 1_000 <= it < 10_000

test "an amount under $10,000 is read whole in quotes, and refused without, wherever it is" (
  typing: Typing,
  dollars: Thousands,
) {
  (fraction, cents) = each(("", 0), (".5", 50), (".05", 5))
  amount = "{each("", "$")}{dollars.with_commas()}{fraction}"
  column = each("rent", "new_rent")
  entry = read_sheet(typed(typing, [(column, "\"{amount}\"")])).rows[0].entry
  expect (if column == "rent" { entry.rent } else { entry.review?.rent }) == dollars * 100 + cents
  expect_told_to_quote(typed(typing, [(column, amount)]))
}

test "a stray comma in any value never gets a tenancy skipped, and is refused in a full row" (
  typing: Typing,
  size: UnitType,
  has_review: Bool,
) {
  var changes: List<(Str, Str)> = [("size", size.label)]
  if not has_review {
    changes += [("moved_out", ""), ("review", ""), ("new_rent", "")]
  }

  [names, row] = typed(typing, changes).lines() else panic("a typed file has one row")
  cells = row.split(',').list()
  for at, cell in cells {
    for stray in [",{cell}", "{cell},", "Jo, {cell}", "{cell}, Jo"] {
      damaged = List.filled_by(cells.size, i => Text(if i == at { stray } else { cells[i] }))
      text = "{names}\n{damaged.join(",")}"
      expect read_sheet(text).skipped.is_empty()
      if not typing.leaves_off_blanks { expect_told_to_quote(text) }
    }
  }
}
