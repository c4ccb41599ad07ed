import random
import ./files { ames, complaints, headings }
import ./samples { Few }
import ./units { Review, UnitType }

const ames_entry = Entry {
  unit: "A1",
  unit_type: :room,
  tenant: "Ames",
  moved_in: 2023 * 360 + 60,
  moved_out: 2024 * 360 + 160,
  rent: 8_900,
  review: Review { month: 2024 * 12 + 2, rent: 9_500 },
}

test "a row is read by its headings, whatever their order and case" {
  text = each(
    "{headings}\n{ames}",
    "NEW_RENT,Review,,Rent,,moved_out, moved_in ,Tenant,Size,Unit\n"
      + "$95.00,2024-03,a,89,5\" pipe,2024-06-11,2023-03-01, \"Ames\" ,10×10, A1",
  )
  expect read_sheet(text) == Sheet { rows: [Row { line: 2, entry: ames_entry }] }
}

test "a spreadsheet's mark, quotes and blank rows are accepted, and lines keep their numbers" {
  text = "\u{feff}\"notes\",{headings}\n\n,,,,,,,,\n\"two\nlines\",{ames}\n \n,{ames}\n"
  sheet = read_sheet(text.replace("\n", each("\n", "\r\n", "\r")))
  expect sheet.problems.is_empty() and sheet.rows.map(row => row.entry) == [ames_entry, ames_entry]
  expect sheet.rows.map(row => row.line) == [4, 7]
}

test "a move-out and a review may be blank, or left off the end" {
  sheet = read_sheet("\n,,\n{headings}\nA1,10x10,Ames,2023-03-01,,89{each(",,", "", ",")}")
  expect sheet.rows
    == [Row { line: 4, entry: Entry { ..ames_entry, moved_out: none, review: none } }]
}

test "a special column may be anywhere, and marks a row only with a yes" {
  (cell, is_special) = each(("yes", true), (" YES ", true), ("No", false), ("", false))
  text = each("{headings},special\n{ames},{cell}", " Special ,{headings}\n{cell},{ames}")
  expect read_sheet(text)
    == Sheet { rows: [Row { line: 2, entry: Entry { ..ames_entry, is_special } }] }
}

expect read_sheet("{headings},special\n{ames}").rows == [Row { line: 2, entry: ames_entry }]
expect read_sheet("{headings},special\nP1,10x30,,,,,,,maybe").problems.is_empty()

expect complaints("{headings},special\n{ames},maybe")
  == [`Line 2: Under special, "maybe" isn't yes, no or blank.`]

expect complaints("special,{headings},SPECIAL\n,{ames},")
  == ["Line 1: There's more than one special column."]

expect complaints("{headings},special\n{ames.replace("Ames", "")},yes")
  == ["Line 2: There's nothing under tenant."]

test "a row of another size is skipped, though its other values couldn't be read" {
  expect read_sheet("{headings}\nP1,{each("10x30", "Parking")},,soon,,,,")
    == Sheet { skipped: [SkippedRow { line: 2, unit: "P1" }] }
}

test "it's refused if it has too many values, or one of the five sizes even as a note" {
  expect_told_to_quote("{headings},notes\nP1,10x30,Gray,,,,,,{each(",", " 5 X 10 ")}")
}

test "a row that's kept may have another size as a note" {
  expect read_sheet("{headings},notes\n{ames},5x5").rows == [Row { line: 2, entry: ames_entry }]
}

test "a bad row says what's wrong with it" {
  (old_text, new_text, reason) = each(
    ("A1", "", "There's nothing under unit."),
    ("10x10", " ", "There's nothing under size."),
    ("Ames", "", "There's nothing under tenant."),
    ("2023-03-01", "", "There's nothing under moved_in."),
    (",89", ",", "There's nothing under rent."),
    ("2024-03", "", "There's nothing under review."),
    (",95", ",", "There's nothing under new_rent."),
    ("2023-03-01", "2023-02-30", `Under moved_in, "2023-02-30" isn't a real date`),
    ("2024-06-11", "June", `Under moved_out, "June" isn't a real date`),
    ("89", "0", `Under rent, "0" isn't an amount`),
    ("2024-03", "2024-03-01", `Under review, "2024-03-01" isn't a month`),
    ("95", "100000", `Under new_rent, "100000" isn't an amount`),
    ("95", "$1,095.50", "It has more values than there are headings."),
    ("95", "95,", "It has more values than there are headings."),
    ("2024-06-11", "2023-03-01", "The move-out isn't after the move-in."),
    ("2024-03", "2023-03", "The review's month doesn't begin after the move-in."),
    ("2024-03", "2024-08", "The review's month begins more than 30 days after the move-out."),
    ("Ames", `"Ames" Jo`, "This isn't CSV"),
    ("Ames", `"Ames`, "This isn't CSV"),
  )
  bad = ames.replace(old_text, new_text)
  said = complaints("{headings}\n{ames}\n{bad}\n{ames.replace("A1", "A2")}")
  expect said.size == 1 and said[0].starts_with("Line 3: {reason}")
}

test "a row with two faults is refused for the first" {
  (row, reason) = each(
    ("A1,10x10,Ames,2023-03-01,,1,095,2024-03,95", "It has more values than there are headings."),
    ("A1,10x30,5x5,2023-03-01,,1,095", `Under rent, "1,095" looks split`),
    ("A1,,Ames,2023-03-01,,1,095", `Under rent, "1,095" looks split`),
    (",,5x5,2023-03-01,,89", "There's nothing under size."),
    ("A1,10x10,Ames,2023-03-01,2023-02-01,0", `Under rent, "0" isn't an amount`),
    ("A1,10x10,Ames,2023-03-01,2023-02-01,89,soon,95", "The move-out isn't after the move-in."),
    ("A1,10x10,Ames,2023-03-01,,89,2023-02,0", `Under new_rent, "0" isn't an amount`),
  )
  said = complaints("{headings}\n{row}")
  expect said.size == 1 and said[0].starts_with("Line 2: {reason}")
}

test "an amount that's split at its comma is refused, even if it spills into a blank column" {
  said = complaints("{headings},notes\n{ames.replace(",95", ",$1,095.50")},")
  expect said.size == 1
    and said[0].starts_with("Line 2: It has more values than there are headings.")
}

test "a split amount is refused with spaces around its halves, and in a row of another size" {
  expect_told_to_quote("{headings}\nA1,{each("10x10", "10x30")},Gray,2020-05-01,, $1 , 250 ")
}

// How a file was typed: the seed for its columns' order, how many of them are blank notes, and
// whether its row leaves off the blanks at its end.
data Typing { order: Int, notes: Few, leaves_off_blanks: Bool }

// Writes a file of one row. It's Ames's, but for the changes, which are headings and their values.
fn typed(typing: Typing, changes: [(Str, Str)]) -> Text {
  var columns = Map<Text, Text>()
  for at, heading in headings.split(',').list() { columns[heading] = ames.split(',').list()[at] }
  for at in 0..typing.notes { columns["note {at}"] = "" }
  for (heading, cell) in changes { columns[heading] = cell }

  var names = columns.keys(), rng = random.new(typing.order)
  rng.shuffle(edit names)
  var cells = names.map(name => columns[name])
  while typing.leaves_off_blanks and cells.last() == "" { _ = cells.pop() }
  "{names.join(",")}\n{cells.join(",")}"
}

fn expect_told_to_quote(text: Str) {
  said = complaints(text)
  expect said.size == 1 and said[0].starts_with("Line 2: ") and said[0].contains("quotes")
}

type Thousands = Int where 1_000 <= it < 10_000

test "an amount under $10,000 is read whole in quotes, and refused without, wherever it is" (
  typing: Typing,
  dollars: Thousands,
) {
  (fraction, cents) = each(("", 0), (".5", 50), (".05", 5))
  amount = "{each("", "$")}{dollars.with_commas()}{fraction}"
  column = each("rent", "new_rent")
  entry = read_sheet(typed(typing, [(column, "\"{amount}\"")])).rows[0].entry
  expect (if column == "rent" { entry.rent } else { entry.review?.rent }) == dollars * 100 + cents
  expect_told_to_quote(typed(typing, [(column, amount)]))
}

test "a stray comma in any value never gets a tenancy skipped, and is refused in a full row" (
  typing: Typing,
  size: UnitType,
  has_review: Bool,
) {
  var changes: List<(Str, Str)> = [("size", size.label)]
  if not has_review {
    changes += [("moved_out", ""), ("review", ""), ("new_rent", "")]
  }

  [names, row] = typed(typing, changes).lines() else panic("a typed file has one row")
  cells = row.split(',').list()
  for at, cell in cells {
    for stray in [",{cell}", "{cell},", "Jo, {cell}", "{cell}, Jo"] {
      damaged = List.filled_by(cells.size, i => Text(if i == at { stray } else { cells[i] }))
      text = "{names}\n{damaged.join(",")}"
      expect read_sheet(text).skipped.is_empty()
      if not typing.leaves_off_blanks { expect_told_to_quote(text) }
    }
  }
}

test "a review's month begins after the move-in, and at most 30 days after the move-out" {
  (moved_in, moved_out, is_good) = each(
    ("2024-03-30", "", true),
    ("2024-03-31", "", false),
    ("2023-01-01", "2024-03-01", true),
    ("2023-01-01", "2024-02-29", false),
  )
  text = "{headings}\nA1,5x5,Ames,{moved_in},{moved_out},89,2024-04,95"
  expect complaints(text).is_empty() == is_good
}

expect complaints("{headings}\nA1,5x5,Ames,2024-01-31,2024-02-01,89,,")
  == ["Line 2: The move-out isn't after the move-in. A 31st counts as the next 1st."]

test "a line that isn't CSV doesn't hide the bad lines after it" {
  said = complaints("{headings}\n\"A1\"x,10x10\nA2,10x10,,,,,,")
  expect said.map(line => line.first_bytes(7)) == ["Line 2:", "Line 3:"]
}

test "the headings have to have each column once" {
  expect complaints("{headings.replace(",rent", "")}\n{ames}")
    == ["Line 1: There's no rent column."]
  expect complaints("{headings},Rent\n{ames}") == ["Line 1: There's more than one rent column."]
  expect complaints("\"unit\"x\n{headings}\n{ames}").size == 1
}

expect read_sheet(each("", "\u{feff}", "\r\n , ,\n")) fails Refusal.empty

test "the limit counts skipped rows, and not blank ones" {
  set_time_limit(120s)
  full = "{headings}\n{ames}\n" + "P,Parking\n,,\n".repeat(29_999)
  expect read_sheet(full).skipped.size == 29_999
  expect complaints(full + ames) == ["It has more than 30,000 rows, which is the limit."]
}
