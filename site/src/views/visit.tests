// Opens the page and its files for a test, and reads back what it shows.
import clock { FakeClock }
import test_tabs { BrowserTab, css, open_blank_tab, open_tab }
import time

pub fn clock_at(moment: Str) -> FakeClock {
  FakeClock { ms: (time.parse(moment) else panic("{moment} isn't a time")).ms() }
}

pub fn open_on_phone(address: Str = "/") -> BrowserTab {
  tab = open_blank_tab()
  tab.add_touch_screen()
  tab.resize(390, 800)
  tab.visit(address)
  tab
}

pub fn choose_file(tab: BrowserTab, bytes: [u8], name: Str = "mine.csv") {
  if tab.count(css("dialog")) == 0 { tab.click("Open my records") }
  tab.add_file(name, "text/csv", bytes)
  tab.type(css("input[type=file]"), name)
}

pub fn tab_with(text: Str, address: Str = "/") -> BrowserTab {
  tab = open_tab(address)
  choose_file(tab, text)
  tab
}

pub fn text_of(tab: BrowserTab, selector: Str) -> Text { tab.texts(css(selector)).join(" | ") }

pub fn heading(tab: BrowserTab) -> Text { text_of(tab, ".masthead hgroup p") }

// This is all that the records decide, so it leaves out the dialog.
pub fn dashboard(tab: BrowserTab) -> Text { text_of(tab, ".masthead hgroup, .dashboard") }

// Chooses a file that has to be refused and change nothing, and returns the reasons that are given.
pub fn refusal_of(tab: BrowserTab, bytes: [u8], name: Str = "mine.csv") -> List<Text> {
  before = dashboard(tab)
  choose_file(tab, bytes, name: name)
  expect tab.is_visible("{name} wasn't opened.") and dashboard(tab) == before
  tab.texts(css(".refusal li"))
}
