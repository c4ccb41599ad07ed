import test_tabs { css, open_tab }
import ../files {
  bad_example, example, headings, next_tenant, one_pair, short_stays, twenty_pairs,
  two_pair_example, untidy_example,
}
import ./visit { choose_file, dashboard, heading, refusal_of, tab_with, text_of }

with test_tabs

test "a file opens, and the whole dashboard answers for it" {
  tab = tab_with(each(Text(example), untidy_example()))
  expect heading(tab)
    == "mine.csv · 6 units · records through Mar 2025 · 1 row of another size skipped"
  expect text_of(tab, ".tally dd") == "3 | −1 | 0 | −1 | 1"
  expect tab.texts(css(".tally dt"))[3] == "Not the first review"
  expect tab.is_visible("Too few pairs to say.")
  expect text_of(tab, ".running") == "−$190 by month 12"
  tab.click("Left out (2)")
  expect text_of(tab, "tbody tr > *")
    == "Egan, 5×5 #B7 | Mar 2024 | 13 | 35% | No suitable match | "
      + "Cruz, 10×10 #A2 | Oct 2024 | 18 | 10% | Not the first review"

  tab.click("Pairs (1)")
  tab.click("10×10 Room")
  expect tab.texts(css(".tenant span"))[0].starts_with("Ames, ")
  expect tab.texts(css(".tenant span"))[1] == "Cruz, 10×10 #A2"
  expect text_of(tab, ".earned") == "$944 | $1,134" and text_of(tab, ".gain") == "−$190"
  expect text_of(tab, ".empty_weeks .reading") == "10.0 | 0.0"
  for _ in 0..8 { tab.press_in("Move-outs: month to read", "left") }
  expect text_of(tab, ".move_outs .note") == "1 of 1 | 0 of 1"
  tab.press("left")
  expect text_of(tab, ".move_outs .note") == "0 of 1 | 0 of 1"

  tab.click("All types")
  tab.click("18")
  expect text_of(tab, ".tally dd") == "3 | 0 | −2 | −1 | 0"
    and tab.is_visible("Nothing to compare.")
}

test "an increase of over 30% is selected with 30%, and its pair shows its true size" {
  tab = tab_with(two_pair_example())
  expect text_of(tab, ".running") == "−$341 by month 12"
  tab.type("Smallest increase", "30")
  expect text_of(tab, ".tenant span") == "Egan, 5×5 #B7 | Fox, 5×5 #B8"
  expect tab.texts(css(".tenant small"))[0] == "Mar 2024 · 13 months in · $40"
  expect tab.texts(css("tbody td")).has("35%")
  expect text_of(tab, ".earned") == "$0 | $492" and text_of(tab, ".gain") == "−$492"
}

test "a unit's label has to match in case, and 10x5 is another size" {
  (row, units, skipped) = each(
    (next_tenant.replace("C1", "c1"), 4, ""),
    (next_tenant.replace("C1,10x10", "C2,10x5"), 3, " · 1 row of another size skipped"),
  )
  tab = tab_with("{one_pair}\n{row}")
  expect heading(tab) == "mine.csv · {units} units · records through Mar 2025{skipped}"
  expect text_of(tab, ".running") == "+$720 by month 12"
}

test "a refused file is explained, and changes nothing" {
  tab = open_tab("/")
  if each(false, true) { choose_file(tab, example) }
  before = dashboard(tab)
  expect refusal_of(tab, bad_example(), name: "copy.csv").map(line => line.first_bytes(7))
    == ["Line 3:", "Line 6:", "Line 7:"]

  tab.click("Cancel")
  expect dashboard(tab) == before
  tab.click("Open my records")
  expect tab.count(css(".refusal")) == 0
}

test "each kind of refusal has its own reason, and the file can be mended and chosen again" {
  tab = open_tab("/")
  expect refusal_of(tab, "") == ["The file is empty."]
  expect refusal_of(tab, example.replace(",rent,", ",price,"))
    == ["Line 1: There's no rent column."]
  expect refusal_of(tab, concat([example, [0xe9]]))[0].contains("save it as CSV UTF-8")
  choose_file(tab, example)
  expect tab.count(css("dialog")) == 0 and tab.is_visible("Pairs (1)")
}

test "missing columns share one line, and a long value is cut short in its reason" {
  tab = open_tab("/")
  expect refusal_of(tab, one_pair.replace("tenant", "name").replace(",rent", ",price"))
    == ["Line 1: There's no tenant column. There's no rent column."]
  expect refusal_of(tab, one_pair.replace("2025-04-02", "W".repeat(50)))
    == ["Line 4: Under moved_in, \"{"W".repeat(40)}…\" isn't a real date, written like 2024-03-16."]
}

test "the address and its choices stay as they were when a file is opened and closed" {
  address = "/?market=slack&months=6&unit=room&low=5&high=15"
  tab = open_tab(address)
  before = tab.screen()
  choose_file(tab, one_pair)
  expect tab.is_visible("Increases of 5–15%, on 10×10 units")
  expect text_of(tab, ".running") == "+$60 by month 6" and tab.address() == address
  tab.click("Close the file")
  expect text_of(tab, ".choice [aria-pressed=true]") == "6 | Slack"
  expect tab.is_visible("Pairs (279)") and tab.screen() == before
}

test "nothing is invented while a file is open, and closing it or reloading goes back" {
  tab = open_tab("/")
  before = tab.screen()
  expect tab.is_visible("Invent another facility") and tab.is_visible("Slack")
  choose_file(tab, example)
  expect not tab.is_visible("Invent another facility") and not tab.is_visible("Slack")
  expect tab.address() == "/"

  if each(true, false) {
    tab.click("Close the file")
    expect tab.is_focused("Open my records")
  } else {
    tab.reload()
  }

  expect tab.screen() == before
    and tab.is_visible("Yes, from month 8.")
    and tab.is_visible("Pairs (2,226)")
}

test "two tenancies that read the same are both listed" {
  rows =
    ["2024-01-01,2024-02-10", "2024-02-15,"].map(dates => Text("A1,5x5,Ames,{dates},89,2024-03,95"))
  tab = tab_with("{headings}\n{rows.join("\n")}")
  tab.click("Left out (2)")
  expect tab.count(css("tbody tr")) == 2
}

test "the largest size reads 30%+ while a file is open" {
  tab = tab_with(twenty_pairs("2025-01-05").replace(",110", ",150"), address: "/?low=30")
  labels = "output, .ticks > :last-child, .subject, .cells > :nth-child(5)"
  expect text_of(tab, labels) == "30%+ | 30%+ | Increases of 30%+, on every type of unit | 23–30%+"
  expect tab.is_visible("23–30%+ on 5×10 units: +$596, month 1")
  expect tab.has_text(css(".summary"), "The best clear result was 23–30%+ on 5×10 units")
  tab.click("Close the file")
  expect text_of(tab, labels) == "30% | 30% | Increases of 30%, on every type of unit | 23–30%"
}

test "the dialog explains every column, and asks for past tenants" {
  tab = open_tab("/")
  tab.click("Open my records")
  expect tab.texts(css("dialog dt")).join(",") == "{headings},special"
  expect tab.has_text(css("dialog"), "Include your past tenants too")
  expect tab.has_text(css("dialog"), "Put quotes around an amount with a comma.")
}

test "the sample opens with no complaint, and has pairs however long they're followed" {
  months = each(6, 12, 24)
  tab = open_tab("/?months={months}")
  tab.click("Open my records")
  tab.click("Download a sample")
  [download] = tab.downloads() else panic("there should be one download")
  choose_file(tab, download.body, name: download.name)
  expect heading(tab)
    == "sample-records.csv · 10 units · records through May 2025 · 1 tenancy on special terms"
  expect tab.is_visible("Pairs (3)")
  if months == 12 { expect text_of(tab, ".running") == "+$4 by month 12" }
}

// The reviews of each unit's last 13 tenancies don't have 12 months on record.
test "a file of 30,000 rows opens and can be brushed, and one of 30,001 is refused" {
  set_time_limit(120s)
  (units, tally) =
    each((1_000, "15,000 | 0 | −6,500 | 0 | 8,500"), (2, "15,000 | 0 | −13 | 0 | 14,987"))
  tab = tab_with(short_stays(30_000, units))
  expect text_of(tab, ".tally dd") == tally
  tab.type("Smallest increase", "11")
  expect tab.is_visible("Nothing to compare.")
  tab.type("Smallest increase", "10")
  expect refusal_of(tab, short_stays(30_001, units))
    == ["It has more than 30,000 rows, which is the limit."]
  expect text_of(tab, ".tally dd") == tally
}

test "long names and the largest rents fit a phone" {
  set_time_limit(120s)
  tab = open_tab("/?months=24")
  tab.resize(340, 800)
  long = "W".repeat(80)
  choose_file(tab, example.replace("2022-03-01", long), name: "{long}.csv")
  expect not tab.overflows_horizontally(css("dialog"))
  rich = twenty_pairs("2026-01-05").replace("Ray", long).replace(",110", ",99999.99")
  choose_file(tab, rich, name: "{long}.csv")
  expect tab.is_visible("Pairs (20)") and not tab.overflows_horizontally(css("html"))
}

test "a dropped file opens, whatever page of the records was showing, and leaves no trace" {
  tab = open_tab("/?seed=10&market=steady")
  tab.click("Page 223")
  address = tab.address()
  tab.click("Open my records")
  tab.add_file("mine.csv", "text/csv", two_pair_example())
  tab.drop_files(css("dialog .drop-zone"), ["mine.csv"])
  expect text_of(tab, ".gain") == "−$190 | −$492" and tab.is_focused("Open my records")
  expect tab.address() == address
  expect tab.stored_keys(:local).is_empty() and tab.stored_keys(:session).is_empty()
}
