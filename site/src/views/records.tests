import test_tabs { BrowserTab, css, open_tab, role, wait }
import ../audit { account, audit, increases, money }
import ../invent { invent }
import ../study { Study }

with test_tabs

fn first_row(tab: BrowserTab, part: Str) -> List<Text> {
  tab.texts(css("tbody tr:first-child {part}"))
}

test "sorting by gain puts the worst pair first, with both of its units' own months" {
  facility = invent(10, :steady)
  rooms = Study(facility, 12).pairs.filter(pair => pair.raised.case.unit_type == :room)
  worst =
    rooms.min_by(pair => income_of(pair.raised) - income_of(pair.unchanged)) else panic("no pairs")
  cases = [worst.raised.case, worst.unchanged.case]
  accounts = cases.map(case => account(facility, [case], 12))

  tab = open_tab("/?unit=room")
  tab.click("Gain")
  expect first_row(tab, ".tenant span") == cases.map(case => who(facility, case))
  expect first_row(tab, ".earned") == accounts.map(side => money(side.income))
  expect first_row(tab, ".gain") == ["−{money(accounts[0].income - accounts[1].income)}"]
  expect tab.count(css("tbody tr:first-child .strip.raised .vacant")) == 12
  expect tab.count(css("tbody tr:first-child .strip.unchanged .vacant")) == 12

  expect first_row(tab, "td").has("{cases[0].increase else 0}%")
  moved_out = facility.units[cases[1].unit].tenancies[cases[1].tenancy].moved_out
  stayed = (moved_out else panic("they all leave")) / 30 - cases[1].start
  expect tab.count(css("tbody tr:first-child .strip.unchanged .same")) == min(stayed, 12)

  empty_months = worst.raised.months.count(month => month.empty_days == 30)
  expect empty_months > 0
  expect tab.count(css("tbody tr:first-child .strip.raised .nobody:only-child")) == empty_months
}

test "the increases that were left out can be listed" {
  tab = open_tab("/?unit=locker&low=27")
  paired = audit(unit_type: :locker, low: 27).pairs
  left_out = increases(:locker, 27, 30) - paired
  expect tab.is_visible("Pairs ({paired})")
  tab.click("Left out ({left_out})")
  expect tab.count(css("tbody tr")) == left_out
  expect tab.count(css("td", text: "Too recent to follow"))
    == increases(:locker, 27, 30, from_month: 2026 * 12 + 1)
}

test "narrowing the selection from a later page still shows pairs" {
  tab = open_tab("/")
  for _ in 0..4 { tab.click("Next page") }
  tab.click("5×5 Locker")
  tab.type("Smallest increase", "30")
  expect tab.count(css(".gain")) > 0
  expect tab.texts(css(".tenant span")).all(name => name.contains("5×5"))
}

test "the keyboard can read a month of a pair, as the pointer can" {
  tab = open_tab("/")
  tab.focus("Gain")
  tab.press("tab")
  tab.press("right")
  wait(1s)
  expect tab.texts(role(:tooltip)) == ["Feb 2026: the same tenant, $60"]
}

test "the pairs keep their order after a look at what was left out" {
  tab = open_tab("/")
  tab.click("Gain")
  sorted = tab.texts(css(".gain"))
  tab.click("Left out (265)")
  tab.click("Pairs (2,226)")
  expect tab.texts(css(".gain")) == sorted
}

type Arrangement = sort | page | page_size

fn arrange(tab: BrowserTab, arrangement: Arrangement) {
  match arrangement {
    :sort => tab.click("Increase")
    :page => tab.click("Next page")
    :page_size => tab.type("Rows per page", "25")
  }
}

test "each list stays as it was arranged, whatever is done to the other" {
  set_time_limit(120s)
  (one, other) = each(("Pairs (2,226)", "Left out (265)"), ("Left out (265)", "Pairs (2,226)"))
  tab = open_tab("/")
  tab.click(one)
  at_first = tab.texts(css("tbody tr"))
  arrange(tab, each(Arrangement.all))
  arranged = tab.texts(css("tbody tr"))
  expect arranged != at_first

  tab.click(other)
  for arrangement in Arrangement.all { arrange(tab, arrangement) }
  tab.click(one)
  expect tab.texts(css("tbody tr")) == arranged
}

test "the last page of many pairs gives way to a list of a few" {
  tab = open_tab("/")
  tab.click("Page 223")
  tab.type("Largest increase", "1")
  tab.click("5×5 Locker")
  expect tab.count(css(".gain")) == audit(unit_type: :locker, high: 1).pairs
}
