import test_tabs { css, open_tab }
import ./helpers { cards, open_small_class }

with test_tabs

test "the first visit shows the invented class, all shared out" {
  tab = open_tab("/")
  expect tab.count(css(".writer")) == 12
  expect Set.of(tab.texts(css(".writer .name"))).size == 96
  expect tab.texts(css(".totals dd")) == ["96 of 96", "94", "2–3", "13"]
}

test "the desk shows each writer's names, with reasons and totals" {
  tab = open_small_class()
  expect cards(tab) == ["Ann: Bob Cat Dan Gus", "Bob: Ann Eve Hal", "Cat: Fay Ivy"]
  expect tab.texts(css(".totals dd")) == ["9 of 9", "8", "1", "2"]
  expect tab.is_visible("of the 3 long-silent to each writer")
  expect tab.texts(css(".writer .load")) == [
    "4 of 5 letters · 1 long-silent",
    "3 of 3 letters · 1 long-silent",
    "2 of 3 letters · 1 long-silent",
  ]
  expect tab.texts(css(".writer .line:has(.seal) .name")) == ["Gus", "Hal", "Fay"]
  expect tab.texts(css(".writer .reason")) == [
    "sang together in first year",
    "read Law together",
    "same staircase in first and second years",
    "same staircase in second year",
    "sang together in first year",
    "rowed together in second year",
    "same staircase in first year",
    "same staircase in third year",
    "same class, no closer tie on record",
  ]
}

test "each pile has an envelope for every letter offered" {
  tab = open_small_class()
  for i, expected in [(5, 1, 1), (3, 1, 0), (3, 1, 1)] {
    pile = ".pile:nth-child({i + 1}) .envelope"
    expect (tab.count(css(pile)), tab.count(css("{pile}.silent")), tab.count(css("{pile}.spare")))
      == expected
  }

  expect tab.attribute(css(".pile:first-child .envelope:last-child"), "data-tip") == "Gus"
}

test "every section fits a phone" {
  set_time_limit(120s)
  tab = open_tab("/")
  tab.resize(360, 740)
  for section in ["Pages", "Class", "Roster", "Desk"] {
    tab.click(section)
    expect not tab.overflows_horizontally(css("html"))
  }
}
