// Reads the dates, amounts, sizes and marks in an owner's file. Each gives none for anything else.
import time
import ./calendar { Day, Month, days_in_month }
import ./units { Rent, UnitType }

const too_many_dollars = 100_000

// There was no year 0, so a date in it stands for one that isn't known.
fn month_of(year: Int, month: Int) -> Month? {
  if year == 0 { none } else { year * 12 + month - 1 }
}

// Every month has 30 days, so a 31st comes out as the next 1st.
pub fn read_day(cell: Str) -> Day? {
  date = try time.Date.parse(cell)
  (try month_of(date.year, date.month)) * days_in_month + date.day - 1
}

pub fn read_month(cell: Str) -> Month? {
  month = try time.YearMonth.parse(cell)
  month_of(month.year, month.month)
}

pub fn read_amount(cell: Str) -> Rent? {
  claim if result is some(cents) { 0 < cents < 10_000_000 }

  (whole, fraction) = (cell.strip_prefix("$") else cell).cut('.')
  dollars = try whole.replace(",", "").parse_digits(10)
  if dollars >= too_many_dollars { return none }

  // A comma anywhere else may be a decimal mark, and 95,50 mustn't be read as $9,550.
  if whole.has(',') and whole != dollars.with_commas() { return none }
  digits = fraction else "00"
  if digits.size is not 1 | 2 { return none }
  Rent.of(dollars * 100 + try digits.pad_end(2, fill: '0').parse_digits(10))
}

// Says whether two values look like the halves of $1,095.50. With more digits before the comma,
// they could as well be a rent and its new rent.
pub fn is_split_amount(first: Str, second: Str) -> Bool {
  thousands = first.strip_prefix("$") else first
  (dollars, fraction) = second.cut('.')
  cents = fraction else "00"
  thousands.size == 1
    and dollars.size == 3
    and cents.size is 1 | 2
    and "{thousands}{dollars}{cents}".bytes.all(byte => byte.is_digit())
}

pub fn read_size(cell: Str) -> UnitType? {
  written = cell.lower_ascii().replace(" ", "").replace("x", "×")
  UnitType.all.first_where(unit_type => unit_type.label == written)
}

pub fn read_mark(cell: Str) -> Bool? {
  match cell.lower_ascii() {
    "yes" => true
    "no" => false
    else => none
  }
}
