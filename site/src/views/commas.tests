// The owner's cases for commas that aren't in quotes, as the page shows them.
import test_tabs { css }
import ../files { headings }
import ./visit { heading, refusal_of, tab_with, text_of }

with test_tabs

fn boyd_raised_to(ending: Str) -> Text {
  """
    {headings},notes
    A1,10x20,Ames,2023-03-01,,995,2024-03,1050
    A2,10x20,Boyd,2023-03-01,,995,2024-03,995
    A2,10x20,Boyd,2023-03-01,,995,2024-09,{ending}
    B3,5x5,Fox,2025-04-02,,45
    """
}

test "an amount with a comma opens in quotes, and is refused without them" {
  quoted = boyd_raised_to(`"$1,095.50"`)
  tab = tab_with(quoted)
  expect tab.texts(css(".tally dd"))[0] == "2" and text_of(tab, ".running") == "+$57 by month 12"

  advice = "Put quotes around an amount with a comma, or write a real $1 as 1.00."
  expect refusal_of(tab, boyd_raised_to("$1,095.50"))
    == ["Line 4: Under new_rent, \"$1,095.50\" looks split at its comma. {advice}"]
  expect refusal_of(tab, quoted.replace("1050", "1,050"))
    == ["Line 2: Under new_rent, \"1,050\" looks split at its comma. {advice}"]
}

test "three digits may follow a larger amount, or a real $1 that has its cents" {
  (ending, gain) = each(("995,120", "+$660"), ("1.00,120", "+$6,624"))
  expect text_of(tab_with(boyd_raised_to(ending)), ".running") == "{gain} by month 12"
}

fn followed_by(row: Str) -> Text {
  """
    tenant,unit,size,moved_in,moved_out,rent,review,new_rent
    Ames,A1,10x10,2023-03-01,2024-06-01,90,2024-03,99
    {row}
    Boyd,A2,10x10,2023-03-01,,90,2024-03,90
    Fox,B3,5x5,2025-04-02,,45,,
    """
}

const cruz = `"Cruz, Jo",A1,10x10,2024-06-01,,99,,`
const comma_advice = "Remove any extra comma, and put quotes around any value that has one."
const too_wide = "It has more values than there are headings. {comma_advice}"

test "a name with a comma opens in quotes, and is refused without them" {
  tab = tab_with(followed_by(cruz))
  expect heading(tab) == "mine.csv · 3 units · records through Mar 2025"
  expect text_of(tab, ".running") == "+$108 by month 12"

  expect refusal_of(tab, followed_by("Cruz, Jo,A1,10x10,2024-06-01,,99,,"))
    == ["Line 3: {too_wide}"]
  expect refusal_of(tab, followed_by("Cruz, Jo,A1,10x10,2024-06-01,,99"))
    == ["Line 3: It has 10×10 in another column, and not under size. {comma_advice}"]
}

test "another size is skipped, and only a blank row may have more values than headings" {
  text = "{followed_by(cruz)}\nGray,P1,10x30,2020-05-01,,250\n{",".repeat(12)}"
  tab = tab_with(text)
  expect heading(tab)
    == "mine.csv · 3 units · records through Mar 2025 · 1 row of another size skipped"
  expect text_of(tab, ".running") == "+$108 by month 12"
  expect refusal_of(tab, text.replace("2024-03,90", "2024-03,90,")) == ["Line 4: {too_wide}"]
}
