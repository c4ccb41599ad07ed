// The worked example in README.md runs as it's shown there.
import test_tabs
import ../files { next_tenant, one_pair }
import ./visit { choose_file, heading, tab_with, text_of }

with test_tabs

const readme: Str = embed "../../../README.md"

test "the file in README.md gives the figures that README.md says" {
  expect readme.contains("\n\n    {one_pair.replace("\n", "\n    ")}\n\n")
  tab = tab_with(one_pair)
  expect heading(tab).ends_with("records through Mar 2025")
  expect text_of(tab, ".earned") == "$1,320 | $600"
  for part in [
    ".running",
    ".answer h2",
    ".scales dl > :first-child dd",
    ".scales dl > :last-child dd",
  ] {
    expect readme.contains("\"{text_of(tab, part)}\"")
  }

  choose_file(tab, "{one_pair}\n{next_tenant}")
  expect readme.contains(next_tenant) and readme.contains("\"{text_of(tab, ".running")}\"")
}
