// Files for tests to open, and what comes of reading one.
import time
import ./calendar { month_code }
import ./ledger { Ledger, read_ledger }

pub const headings = "unit,size,tenant,moved_in,moved_out,rent,review,new_rent"
pub const ames = "A1,10x10,Ames,2023-03-01,2024-06-11,89,2024-03,95"

// Ames's rent is raised, and Boyd's isn't. Boyd leaves six months later.
pub const one_pair = """
  {headings}
  A9,10x10,Ames,2023-03-01,,100,2024-03,110
  C1,10x10,Boyd,2023-03-01,2024-09-01,100,2024-03,100
  Z1,5x5,Fox,2025-04-02,,45,,
  """

// Cruz takes Boyd's unit on the day that it's free.
pub const next_tenant = "C1,10x10,Cruz,2024-09-01,,150,,"

// This is the owner's own example.
pub const example = """
  {headings}
  {ames}
  A1,10x10,Boyd,2024-08-21,,99,,
  A2,10x10,Cruz,2023-03-10,,90,2024-04,90
  A2,10x10,Cruz,2023-03-10,,90,2024-10,99
  A3,10x10,Diaz,2022-03-01,,89,2023-03,89
  B7,5x5,Egan,2023-01-31,2024-02-20,40,2024-03,54
  B8,5x5,Fox,2023-02-01,,42,2024-03,42
  P1,10x30,Gray,2020-05-01,,250,,
  B9,5x5,Hill,2025-04-02,,45,,
  """

// Turns a file's columns and rows around, and puts its headings in capitals.
pub fn backward(text: Str) -> Text {
  lines = text.lines().map(line => line.split(',').list().reversed().join(","))
  "{lines[0].upper_ascii()}\n{lines[1..].reversed().join("\n")}"
}

// The owner's example, backward and as a spreadsheet might save it.
pub fn untidy_example() -> Text {
  text = backward(example)
  rows = text.lines()[1..].map(line => Text("{line},\"Paid late, once\"\r\n")).join("")
  quoted =
    rows.replace("Ames", `"Ames, ""Jo"""`).replace(",99,,2024-08-21", `,"$99.00",,2024-08-21`)
  "\u{feff}{text.lines()[0]},NOTES\r\n{quoted}"
}

// Fox pays $41 here, which is near enough to Egan's $40 for them to be paired.
pub fn two_pair_example() -> Text { example.replace(",42", ",41") }

pub fn bad_example() -> Text {
  example
    .replace("2022-03-01", "2022-02-30")
    .replace("40,2024-03", "40,2024-04")
    .replace("2024-08-21", "2024-06-10")
}

// This is the owner's example of tenancies on special terms.
pub const special_example = """
  {headings},special
  A1,10x10,Ames,2023-03-01,,90,2024-03,99,
  A2,10x10,Boyd,2023-03-01,,90,2024-03,90,yes
  A3,10x10,Cruz,2023-02-01,2024-12-01,92,2024-04,92,no
  B1,5x5,Diaz,2023-03-01,,40,2024-03,44,
  B2,5x5,Egan,2023-03-01,,40,2024-03,40,YES
  B3,5x5,Fox,2025-04-02,,45,,,
  """

// Twenty rents are raised and twenty aren't, and then C21 is first let on `last_day`.
pub fn twenty_pairs(last_day: Str) -> Text {
  rows = List.filled_by(20, i => {
    moved_out = if i == 0 { "2024-12-16" } else { "" }
    "R{i + 1},5x10,Ray,2023-01-01,{moved_out},100,2024-01,110\nC{i + 1},5x10,Cy,2023-01-01,,100,2024-01,100"
  })

  "{headings}\n{rows.join("\n")}\nC21,5x10,Cy,{last_day},,100,,"
}

// Twenty rooms that are reviewed in March 2024, and that nobody leaves.
pub fn rooms(letter: Str, rent: Str, new_rent: Str, let_on: Str = "2023-03-01") -> Text {
  rows = List.filled_by(20, i => {
    Text("{letter}{i + 1},10x10,{letter},{let_on},,{rent},2024-03,{new_rent}")
  })

  rows.join("\n")
}

// Fox's move-in puts the rooms' twelve months on record.
pub fn file_of_rooms(groups: [Text]) -> Text {
  "{headings}\n{groups.join("\n")}\nB3,5x5,Fox,2025-04-02,,45,,"
}

// Each row is a tenancy of 20 days, and every other one is raised as they go. All are paired but
// those that are too recent. They begin long ago, so that 15,000 in one unit are over by today.
pub fn short_stays(rows: Size, units: Size) -> Text {
  lines = List.filled_by(rows, i => {
    month = 760 * 12 + i / units
    dates = "{month_code(month)}-04,{month_code(month)}-24"
    "U{i % units},5x10,Ames,{dates},100,{month_code(month + 1)},{100 + 10 * (i % 2)}"
  })

  "{headings}\n{lines.join("\n")}"
}

pub fn ledger_in(text: Str, today: Str = "2026-06-15") -> Ledger {
  read_ledger("mine.csv", text, time.Date.parse(today) else panic("{today} isn't a date"))
}

// Returns the reasons that a file is refused for, of which there are none if it opens.
pub fn complaints(text: Str) -> List<Text> {
  _ = ledger_in(text) catch refusal { return refusal.sentences() }
  []
}
