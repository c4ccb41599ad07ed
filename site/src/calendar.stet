// Time as a rent book keeps it: every month has 30 days, and both are counted from the start of
// year 0.

pub const days_in_month = 30

pub type Month = Int where it >= 0
pub type Day = Int where it >= 0
pub type Season = winter | spring | summer | fall

const month_names: List<Text> = [
  "Jan", "Feb", "Mar", "Apr", "May", "Jun", "Jul", "Aug", "Sep", "Oct", "Nov", "Dec",
]

// Month 0 is a January.
pub fn season_of(month: Month) -> Season {
  // Each season has three months, and winter begins in December.
  claim Int(result) == (month + 1) % 12 / 3

  match month % 12 {
    2..=4 => :spring
    5..=7 => :summer
    8..=10 => :fall
    else => :winter
  }
}

// The three months of one year's season share a number, which no other month has.
pub fn season_number(month: Month) -> Int { (month + 1) / 3 }

pub fn year_of(month: Month) -> Int { month / 12 }

pub fn month_name(month: Month) -> Text { "{month_names[month % 12]} {year_of(month)}" }

// This is written so that its alphabetical order is the order of time.
pub fn month_code(month: Month) -> Text {
  "{year_of(month).zero_pad(4)}-{(month % 12 + 1).zero_pad(2)}"
}

test "each season has three months, and winter runs over the new year" {
  seasons = List.filled_by(13, month => Text(season_of(month).name))
  expect seasons.join(" ")
    == "winter winter spring spring spring summer summer summer fall fall fall winter winter"
}

expect month_name(2012 * 12) == "Jan 2012"
expect month_name(2026 * 12 + 11) == "Dec 2026"
expect month_code(2012 * 12 + 8) == "2012-09"
expect month_code(999 * 12) < month_code(1000 * 12)
