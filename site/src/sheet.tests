import ./files { ames, complaints, headings }
import ./units { Review }

const ames_entry = Entry {
  unit: "A1",
  unit_type: :room,
  tenant: "Ames",
  moved_in: 2023 * 360 + 60,
  moved_out: 2024 * 360 + 160,
  rent: 8_900,
  review: Review { month: 2024 * 12 + 2, rent: 9_500 },
}

test "a row is read by its headings, whatever their order and case" {
  text = each(
    "{headings}\n{ames}",
    "NEW_RENT,Review,,Rent,,moved_out, moved_in ,Tenant,Size,Unit\n"
      + "$95.00,2024-03,a,89,5\" pipe,2024-06-11,2023-03-01, \"Ames\" ,10×10, A1",
  )
  expect read_sheet(text) == Sheet { rows: [Row { line: 2, entry: ames_entry }] }
}

test "a spreadsheet's mark, quotes and blank rows are accepted, and lines keep their numbers" {
  text = "\u{feff}\"notes\",{headings}\n\n,,,,,,,,\n\"two\nlines\",{ames}\n \n,{ames}\n"
  sheet = read_sheet(text.replace("\n", each("\n", "\r\n", "\r")))
  expect sheet.problems.is_empty() and sheet.rows.map(row => row.entry) == [ames_entry, ames_entry]
  expect sheet.rows.map(row => row.line) == [4, 7]
}

test "a move-out and a review may be blank, or left off the end" {
  sheet = read_sheet("\n,,\n{headings}\nA1,10x10,Ames,2023-03-01,,89{each(",,", "", ",")}")
  expect sheet.rows
    == [Row { line: 4, entry: Entry { ..ames_entry, moved_out: none, review: none } }]
}

test "a special column may be anywhere, and marks a row only with a yes" {
  (cell, is_special) = each(("yes", true), (" YES ", true), ("No", false), ("", false))
  text = each("{headings},special\n{ames},{cell}", " Special ,{headings}\n{cell},{ames}")
  expect read_sheet(text)
    == Sheet { rows: [Row { line: 2, entry: Entry { ..ames_entry, is_special } }] }
}

expect read_sheet("{headings},special\n{ames}").rows == [Row { line: 2, entry: ames_entry }]
expect read_sheet("{headings},special\nP1,10x30,,,,,,,maybe").problems.is_empty()

expect complaints("{headings},special\n{ames},maybe")
  == [`Line 2: Under special, "maybe" isn't yes, no or blank.`]

expect complaints("special,{headings},SPECIAL\n,{ames},")
  == ["Line 1: There's more than one special column."]

expect complaints("{headings},special\n{ames.replace("Ames", "")},yes")
  == ["Line 2: There's nothing under tenant."]

test "a row of another size is skipped, though its other values couldn't be read" {
  expect read_sheet("{headings}\nP1,{each("10x30", "Parking")},,soon,,,,")
    == Sheet { skipped: [SkippedRow { line: 2, unit: "P1" }] }
}

test "a bad row says what's wrong with it" {
  (old_text, new_text, reason) = each(
    ("A1", "", "There's nothing under unit."),
    ("10x10", " ", "There's nothing under size."),
    ("Ames", "", "There's nothing under tenant."),
    ("2023-03-01", "", "There's nothing under moved_in."),
    (",89", ",", "There's nothing under rent."),
    ("2024-03", "", "There's nothing under review."),
    (",95", ",", "There's nothing under new_rent."),
    ("2023-03-01", "2023-02-30", `Under moved_in, "2023-02-30" isn't a real date`),
    ("2024-06-11", "June", `Under moved_out, "June" isn't a real date`),
    ("89", "0", `Under rent, "0" isn't an amount`),
    ("2024-03", "2024-03-01", `Under review, "2024-03-01" isn't a month`),
    ("95", "100000", `Under new_rent, "100000" isn't an amount`),
    ("95", "$1,095.50", "It has more values than there are headings."),
    ("95", "95,", "It has more values than there are headings."),
    ("2024-06-11", "2023-03-01", "The move-out isn't after the move-in."),
    ("2024-03", "2023-03", "The review's month doesn't begin after the move-in."),
    ("2024-03", "2024-08", "The review's month begins more than 30 days after the move-out."),
    ("Ames", `"Ames" Jo`, "This isn't CSV"),
    ("Ames", `"Ames`, "This isn't CSV"),
  )
  bad = ames.replace(old_text, new_text)
  said = complaints("{headings}\n{ames}\n{bad}\n{ames.replace("A1", "A2")}")
  expect said.size == 1 and said[0].starts_with("Line 3: {reason}")
}

test "a row with two faults is refused for the first" {
  (row, reason) = each(
    ("A1,10x10,Ames,2023-03-01,,1,095,2024-03,95", "It has more values than there are headings."),
    ("A1,10x30,5x5,2023-03-01,,1,095", `Under rent, "1,095" looks split`),
    ("A1,,Ames,2023-03-01,,1,095", `Under rent, "1,095" looks split`),
    (",,5x5,2023-03-01,,89", "There's nothing under size."),
    ("A1,10x10,Ames,2023-03-01,2023-02-01,0", `Under rent, "0" isn't an amount`),
    ("A1,10x10,Ames,2023-03-01,2023-02-01,89,soon,95", "The move-out isn't after the move-in."),
    ("A1,10x10,Ames,2023-03-01,,89,2023-02,0", `Under new_rent, "0" isn't an amount`),
  )
  said = complaints("{headings}\n{row}")
  expect said.size == 1 and said[0].starts_with("Line 2: {reason}")
}

test "a line that isn't CSV doesn't hide the bad lines after it" {
  said = complaints("{headings}\n\"A1\"x,10x10\nA2,10x10,,,,,,")
  expect said.map(line => line.first_bytes(7)) == ["Line 2:", "Line 3:"]
}

test "the headings have to have each column once" {
  expect complaints("{headings.replace(",rent", "")}\n{ames}")
    == ["Line 1: There's no rent column."]
  expect complaints("{headings},Rent\n{ames}") == ["Line 1: There's more than one rent column."]
  expect complaints("\"unit\"x\n{headings}\n{ames}").size == 1
}

expect read_sheet(each("", "\u{feff}", "\r\n , ,\n")) fails Refusal.empty

test "the limit counts skipped rows, and not blank ones" {
  set_time_limit(120s)
  full = "{headings}\n{ames}\n" + "P,Parking\n,,\n".repeat(29_999)
  expect read_sheet(full).skipped.size == 29_999
  expect complaints(full + ames) == ["It has more than 30,000 rows, which is the limit."]
}
