const january_2024 = 2024 * 12

test "a date is counted in months of 30 days" {
  expect read_day("2024-01-01") == january_2024 * 30
  expect read_day("2024-03-16") == (january_2024 + 2) * 30 + 15
  expect read_day("2024-02-29") == (january_2024 + 1) * 30 + 28
  expect read_day(each("2023-12-31", "2024-01-01")) == january_2024 * 30
  expect read_day("1998-01-01") == 1998 * 360
}

test "a date has to exist, and be written in full" {
  cell = each(
    "2022-02-30",
    "2023-02-29",
    "2024-04-31",
    "2024-3-16",
    "3/16/2024",
    "2024-03",
    "0000-01-01",
  )
  expect read_day(cell) is none
}

expect read_month("2024-03") == january_2024 + 2
expect read_month(each("2024-13", "2024-00", "2024-3", "2024-03-01", "Mar-24", "0000-01")) is none

test read_amount {
  "95"         => 9_500
  "$1,095.50"  => 109_550
  "1095.5"     => 109_550
  "95.05"      => 9_505
  "0.01"       => 1
  "$99,999.99" => 9_999_999
}

test "an amount is above zero and under $100,000" {
  expect read_amount(each("0", "$0.00", "-5", "100000", "$100,000.00", "9".repeat(30))) is none
}

test "an amount that could mean something else isn't guessed at" {
  cell =
    each("95,50", "0,950", "1,0950", ",95", "95.505", "95.", "95.-5", "1.2.3", "1e3", "€95", "$")
  expect read_amount(cell) is none
}

test "a split amount is one digit, and then three with or without cents" {
  expect is_split_amount(each("1", "$9"), each("000", "120", "095.50", "095.5"))
  expect not is_split_amount(each("", "$", "12", "1.00", "A"), "120")
  expect not is_split_amount("1", each("", "12", "1200", "$120", "A12", "120.", "120.505", "120.a"))
}

expect read_size(each("5x10", "5×10", "5X10", "5 x 10")) == UnitType.closet
expect UnitType.all.all(unit_type => read_size(unit_type.label) == unit_type)
expect read_size(each("10x30", "10x5", "Parking")) is none
expect read_mark(each("yes", "YES", "yEs")) == true
expect read_mark(each("no", "NO", "No")) == false
expect read_mark(each("maybe", "y", "n", "true", "1", "yes please")) is none
