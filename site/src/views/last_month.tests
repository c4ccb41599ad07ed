// Where an owner's records end, by their latest move-in and by the device's date.
import test_tabs { open_blank_tab, wait }
import ../files { special_example, twenty_pairs }
import ./expected { expect_ames_with_cruz }
import ./visit { choose_file, clock_at, heading, tab_with, text_of }

with test_tabs

fn heading_through(month: Str) -> Text {
  "mine.csv · 6 units · records through {month} · 2 tenancies on special terms"
}

test "twenty pairs get a verdict, if their last month is on record" {
  tab = tab_with(twenty_pairs(each("2025-01-05", "2024-12-31")))
  expect heading(tab) == "mine.csv · 41 units · records through Dec 2024"
  expect tab.is_visible("Yes, from the first month.")
  expect text_of(tab, ".running") == "+$117 by month 12, give or take $6"
  choose_file(tab, twenty_pairs("2024-12-30"))
  expect text_of(tab, ".tally dd") == "20 | 0 | −20 | 0 | 0"
}

test "March is on record from April 1" with Clock = clock_at("2025-04-01T00:00:00Z") {
  tab = tab_with(special_example)
  expect heading(tab) == heading_through("Mar 2025")
  expect_ames_with_cruz(tab)
}

test "March isn't on record on March 31" with Clock = clock_at("2025-03-31T23:00:00Z") {
  tab = tab_with(special_example)
  expect heading(tab) == heading_through("Feb 2025")
  expect text_of(tab, ".tally dd") == "2 | −2 | 0 | 0 | 0" and tab.is_visible("Nothing to compare.")
}

test "a mistyped year adds no month that isn't over" with Clock = clock_at("2025-05-15T12:00:00Z") {
  tab = tab_with(special_example.replace("2025-04-02", "2052-04-02"))
  expect heading(tab) == heading_through("Apr 2025")
  expect_ames_with_cruz(tab)
  tab.click("18")
  expect text_of(tab, ".tally dd") == "2 | 0 | −2 | 0 | 0"
}

test "last month goes by the device's own time zone" {
  (moment, zone, last) = each(
    ("2025-01-01T03:00:00Z", "America/Chicago", "Nov 2024"),
    ("2024-12-31T20:00:00Z", "Asia/Tokyo", "Dec 2024"),
  )
  with Clock = clock_at(moment) {
    tab = open_blank_tab()
    tab.set_time_zone(zone)
    tab.visit("/")
    choose_file(tab, twenty_pairs("2052-01-05"))
    expect heading(tab) == "mine.csv · 41 units · records through {last}"
  }
}

test "last month is as of when the file was opened" with Clock = clock_at("2024-12-31T23:59:00Z") {
  tab = tab_with(twenty_pairs("2052-01-05"))
  wait(2m)
  for months in ["6", "12"] { tab.click(months) }
  expect text_of(tab, ".tally dd") == "20 | 0 | −20 | 0 | 0"
  choose_file(tab, twenty_pairs("2052-01-05"))
  expect text_of(tab, ".tally dd") == "20 | 0 | 0 | 0 | 20"
}
