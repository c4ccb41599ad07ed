// Who is paired with whom in an owner's records, as the page shows it.
import test_tabs { BrowserTab, css }
import ../files { file_of_rooms, one_pair, rooms }
import ./visit { tab_with, text_of }

with test_tabs

fn expect_no_matches(tab: BrowserTab) {
  expect text_of(tab, ".tally dd") == "20 | −20 | 0 | 0 | 0"
  expect tab.is_visible("Nothing to compare.")
}

test "the lowest rents aren't compared with higher ones, nor the highest with lower ones" {
  raised = each(rooms("R", "80", "88"), rooms("R", "110", "111"))
  expect_no_matches(tab_with(file_of_rooms([raised, rooms("C", "100", "100")])))
}

test "an increase passes over a nearer stay for a rent that suits" {
  tab = tab_with(file_of_rooms([
    rooms("R", "80", "88"),
    rooms("C", "100", "100"),
    rooms("D", "80", "80", let_on: "2023-01-01"),
  ]))
  expect tab.is_visible("Pairs (20)") and tab.is_visible("Yes, from the first month.")
  expect tab.texts(css(".tenant.unchanged span")).count(who => who.contains("#D")) == 10
  expect text_of(tab, ".running") == "+$96 by month 12, give or take $0"
}

test "a rent that's exactly 3% away suits, and the gap counts in the gain" {
  (rent, gain) = each(("97", "+$156"), ("103", "+$84"))
  tab = tab_with(file_of_rooms([rooms("R", "100", "110"), rooms("C", rent, rent)]))
  expect tab.is_visible("Pairs (20)")
  expect text_of(tab, ".running") == "{gain} by month 12, give or take $0"
}

test "a rent that's a cent more than 3% away doesn't suit" {
  rent = each("96.99", "103.01")
  expect_no_matches(tab_with(file_of_rooms([rooms("R", "100", "110"), rooms("C", rent, rent)])))
}

test "of two increases with one match, the unit with the shorter label gets it" {
  (unit, paired, gain, left_out) = each(
    ("A9", "Ames, 10×10 #A9", "+$720", "Diaz, 10×10 #A10 | Mar 2024 | 12 | 5%"),
    ("A99", "Diaz, 10×10 #A10", "+$660", "Ames, 10×10 #A99 | Mar 2024 | 12 | 10%"),
  )
  tab = tab_with("{one_pair.replace("A9", unit)}\nA10,10x10,Diaz,2023-03-01,,100,2024-03,105")
  expect text_of(tab, ".tenant span") == "{paired} | Boyd, 10×10 #C1"
  expect text_of(tab, ".running") == "{gain} by month 12"
  tab.click("Left out (1)")
  expect text_of(tab, "tbody tr > *") == "{left_out} | No suitable match"
}

test "a rent that's cut is no comparison, and putting it back is a later increase" {
  cut = one_pair.replace("2024-03,100", "2024-03,90")
  tab = tab_with("{cut}\nC1,10x10,Boyd,2023-03-01,2024-09-01,100,2024-06,100")
  expect text_of(tab, ".tally dd") == "2 | −1 | 0 | −1 | 0"
  tab.click("Left out (2)")
  expect text_of(tab, "tbody tr > *")
    == "Ames, 10×10 #A9 | Mar 2024 | 12 | 10% | No suitable match | "
      + "Boyd, 10×10 #C1 | Jun 2024 | 15 | 11% | Not the first review"
}
