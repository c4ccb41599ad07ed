// The owner's cases for tenancies on special terms, as the page shows them.
import test_tabs { css }
import ../files { backward, headings, one_pair, short_stays, special_example }
import ./expected { expect_ames_with_cruz }
import ./visit { choose_file, clock_at, heading, refusal_of, tab_with, text_of }

with test_tabs, Clock = clock_at("2026-06-15T12:00:00Z")

const through_march = "mine.csv · 6 units · records through Mar 2025"

const boyd_again = "A2,10x10,Boyd,2023-03-01,,90,2024-09,90,"

test "an increase passes over a marked tenancy, and takes the nearest that's left" {
  tab = tab_with(
    each(
      Text(special_example),
      backward(special_example),
      "{special_example}\n{boyd_again}Yes",
      "{special_example}\nA3,10x10,Cruz,2023-02-01,2024-12-01,92,2024-09,92,",
    )
  )
  expect heading(tab) == "{through_march} · 2 tenancies on special terms"
  expect_ames_with_cruz(tab)
}

test "with no marks, or no column, nothing is passed over" {
  tab = tab_with(
    each(
      special_example.replace("yes", "").replace("YES", ""),
      special_example.lines().map(line => Text(line.cut_last(',').0)).join("\n"),
    )
  )
  expect heading(tab) == through_march
  expect text_of(tab, ".tenant span")
    == "Ames, 10×10 #A1 | Boyd, 10×10 #A2 | Diaz, 5×5 #B1 | Egan, 5×5 #B2"
  expect text_of(tab, ".running") == "+$78 by month 12"
}

test "only a column that's headed special marks a tenancy" {
  marked = one_pair.replace("2024-03,100", "2024-03,100,yes")
  tab = tab_with(marked.replace("new_rent", "new_rent,special terms"))
  expect text_of(tab, ".running") == "+$720 by month 12"
  expect heading(tab) == "mine.csv · 3 units · records through Mar 2025"
  choose_file(tab, marked.replace("new_rent", "new_rent,special"))
  expect tab.is_visible("Nothing to compare.")
}

test "one mark is one tenancy" {
  tab = tab_with(special_example.replace("YES", ""))
  expect heading(tab) == "{through_march} · 1 tenancy on special terms"
  expect tab.is_visible("Pairs (2)") and text_of(tab, ".running") == "+$250 by month 12"
}

test "a marked row counts for the units and the last month, and a skipped one for nothing" {
  tab = tab_with("{special_example}yes\nP1,10x30,Gray,2026-01-01,,250,,,yes")
  expect heading(tab)
    == "{through_march} · 1 row of another size skipped · 3 tenancies on special terms"
}

test "a marked tenancy's increase is counted and left out, and frees its comparison" {
  tab = tab_with("{special_example}\nA0,10x10,Abel,2023-02-01,,92,2024-04,110,yes")
  expect text_of(tab, ".tenant span") == "Ames, 10×10 #A1 | Cruz, 10×10 #A3"
  expect text_of(tab, ".tally dd") == "3 | −1 | 0 | 0 | −1 | 1"
  expect tab.texts(css(".tally dt"))[4] == "On special terms"
  tab.type("Smallest increase", "20")
  tab.click("Left out (1)")
  expect text_of(tab, "tbody tr > *") == "Abel, 10×10 #A0 | Apr 2024 | 14 | 20% | On special terms"
  tab.click("5×5 Locker")
  expect text_of(tab, ".tally dd") == "0 | 0 | 0 | 0 | 0 | 0"
}

test "a bad mark, a second column or rows that disagree are refused, and change nothing" {
  tab = tab_with(special_example)
  refusals: List<(Text, Text)> = [
    (
      special_example.replace("yes", "maybe"),
      `Line 3: Under special, "maybe" isn't yes, no or blank.`,
    ),
    (
      special_example.replace("special", "special,Special"),
      "Line 1: There's more than one special column.",
    ),
    (
      "{special_example}\n{boyd_again}",
      "Line 8: It has the unit and move-in of line 3, but only one of them is marked special.",
    ),
  ]
  for (text, reason) in refusals { expect refusal_of(tab, text) == [reason] }
}

// Of the 1,000 units, 500 are raised each month. Here 50 of those are marked, and 100 of the
// others. The last 13 of the 30 months' reviews are too recent.
test "a file of 30,000 rows opens with its marks" {
  set_time_limit(120s)
  rows = short_stays(30_000, 1_000).lines()[1..].map(row => Text(row))
  marked = List.filled_by(rows.size, i => Text("{rows[i]},{if i % 20 < 3 { "yes" } else { "no" }}"))
  tab = tab_with("{headings},special\n{marked.join("\n")}")
  expect heading(tab).ends_with(" · 4,500 tenancies on special terms")
  expect text_of(tab, ".tally dd") == "15,000 | −850 | −6,500 | 0 | −850 | 6,800"
}

test "closing the file brings back the invented facility's figures" {
  tab = tab_with(special_example)
  tab.click("Close the file")
  expect tab.is_visible("Yes, from month 8.") and tab.is_visible("Pairs (2,226)")
  expect not tab.screen().contains("special")
}
