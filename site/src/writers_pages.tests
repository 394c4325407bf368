// What's on a writer's page, on screen, in print and when it's copied.
import test_tabs { css, role }
import ./helpers { decide, open_small_class, withdraw }

with test_tabs

test "a writer's page has a reason beside each name, with the long-silent first" {
  tab = open_small_class()
  tab.click("Bob's page")
  expect tab.texts(css(".leaf h2")) == ["Bob"]
  expect tab.texts(css(".leaf h3")) == ["Hal", "Ann", "Eve"]
  expect tab.texts(css(".leaf li:has(.silence) h3")) == ["Hal"]
  expect tab.texts(css(".leaf .shared")) == ["Staircase B", "Chapel", "First VIII"]
  expect tab.texts(css(".leaf .reason")) == [
    "same staircase in first year",
    "sang together in first year",
    "rowed together in second year",
  ]
}

test "a page can be copied as text" {
  tab = open_small_class()
  tab.click("Pages")
  expect tab.is_visible("1 Mill Lane")
  tab.click("Copy")
  expect tab.copied() == """
    Dear Ann,

    Thank you for writing to 4 classmates. Please begin with the one we haven't heard from since graduation.

    Gus (long-silent): same staircase in second year
      1 Mill Lane
    Bob: sang together in first year
    Cat: read Law together
    Dan: same staircase in first and second years

    """
}

test "the printed pages have everyone once, and no trace of a pin or a forbidden pair" {
  tab = open_small_class()
  tab.click("Pages")
  tab.click("Every page")
  tab.set_printing(true)
  expect tab.texts(css(".leaf h3")).sorted().join(" ") == "Ann Bob Cat Dan Eve Fay Gus Hal Ivy"
  before = tab.screen()

  tab.set_printing(false)
  tab.click("Desk")
  decide(tab, "Dan", "Forbid Cat")
  decide(tab, "Eve", "Pin Bob")
  tab.click("Pages")
  tab.set_printing(true)
  expect tab.screen() == before
}

test "a writer who has withdrawn has no page" {
  tab = open_small_class()
  tab.click("Cat's page")
  tab.click("Desk")
  withdraw(tab, "Cat")
  tab.click("Pages")
  expect tab.texts(css(".leaf h2")) == ["Ann"]

  tab.click("Desk")
  for name in ["Ann", "Bob"] { withdraw(tab, name) }
  tab.click("Pages")
  expect tab.has_text(role(:tabpanel), "There are no writers yet.")
}
