// The list of the whole class, and its download.
import test_tabs { css, wait }
import ./helpers { decide, open_small_class }

with test_tabs

test "the class list finds a classmate's writer" {
  tab = open_small_class()
  tab.click("Class")
  expect tab.count(css("tbody tr")) == 9
  tab.type(css(".register input[type=search]"), "gus")
  wait(1s)
  expect tab.texts(css("tbody tr > *"))
    == ["Gus", "Long-silent", "Ann", "same staircase in second year", ""]
}

test "the download lists everyone, and doesn't say that a pair was forbidden" {
  tab = open_small_class()
  tab.click("Class")
  for writer in ["Ann", "Cat"] { decide(tab, "Ivy", "Forbid {writer}") }
  expect tab.is_visible("No writer who could take them has a letter to spare.")
  tab.click("Download all")
  lines = tab.downloads()[0].text().lines().map(line => "{line}")
  expect lines[8..]
    == ["Hal,Long-silent,Bob,same staircase in first year,", "Ivy,In touch,Unplaced,,"]
}
