import test_tabs { BrowserTab, css, open_tab }
import ./classes { six_friends }
import ./helpers {
  cards, hand_out_every_page, open_class, open_small_class, reasons, rows_field, successor_field,
  title_field, unplaced, withdraw,
}

with test_tabs

test "the first visit shows the invented class, all shared out" {
  tab = open_tab("/")
  expect tab.count(css(".writer")) == 12
  expect Set.of(tab.texts(css(".writer .name"))).size == 96
  expect tab.texts(css(".totals dd")) == ["96 of 96", "94", "2–3", "13"]
}

test "the example in README.md goes from a pasted roster to the printed pages" {
  set_time_limit(120s)
  tab = open_tab("/")
  tab.click("Paste in your own roster")
  tab.paste(rows_field, six_friends)
  tab.type(title_field, "Our year")
  tab.click("Use this roster")
  expect cards(tab) == ["Ann: Dan Eve Fay", "Bob: Ann Cat", "Cat: Bob"]
  expect reasons(tab)
    == List<Text>.filled(3, "same staircase from first to third year")
      + ["read Law together", "sang together", "sang together"]
  for button in ["Pages", "Every page", "Print"] { tab.click(button) }
  tab.set_printing(true)
  expect tab.texts(css(".leaf .eyebrow")) == List.filled(3, "Our year")
  expect tab.texts(css(".leaf :is(h2, h3)")).join(" ") == "Ann Dan Eve Fay Bob Ann Cat Cat Bob"
}

test "the desk shows each writer's names, with reasons and totals" {
  tab = open_small_class()
  expect cards(tab) == ["Ann: Bob Cat Dan Gus", "Bob: Ann Eve Hal", "Cat: Fay Ivy"]
  expect tab.texts(css(".totals dd")) == ["9 of 9", "8", "1", "2"]
  expect tab.is_visible("of the 3 long-silent to each writer")
  expect tab.texts(css(".writer .load")) == [
    "4 of 5 letters · 1 long-silent",
    "3 of 3 letters · 1 long-silent",
    "2 of 3 letters · 1 long-silent",
  ]
  expect tab.texts(css(".writer .line:has(.seal) .name")) == ["Gus", "Hal", "Fay"]
  expect tab.texts(css(".writer .entry:has(.stranger) .name")) == ["Ivy"]
  expect reasons(tab) == [
    "sang together in first year",
    "read Law together",
    "same staircase in first and second years",
    "same staircase in second year",
    "sang together in first year",
    "rowed together in second year",
    "same staircase in first year",
    "same staircase in third year",
    "same class, no closer tie on record",
  ]
}

test "each pile has an envelope for every letter offered" {
  tab = open_small_class()
  for i, expected in [(5, 1, 1), (3, 1, 0), (3, 1, 1)] {
    pile = ".pile:nth-child({i + 1}) .envelope"
    expect (tab.count(css(pile)), tab.count(css("{pile}.silent")), tab.count(css("{pile}.spare")))
      == expected
  }

  expect tab.attribute(css(".pile:first-child .envelope:last-child"), "data-tip") == "Gus"
}

test "every section fits a phone" {
  set_time_limit(120s)
  tab = open_tab("/")
  tab.resize(360, 740)
  for section in ["Pages", "Class", "Roster", "Desk"] {
    tab.click(section)
    expect not tab.overflows_horizontally(css("html"))
  }
}

// The names that have a writer, even one who has posted the letter and withdrawn.
const placed_names = ".writer .name, .kept .name"
const desk_names = "{placed_names}, .unplaced .name"

fn open_largest_class() -> BrowserTab {
  rows = List.filled_by(1000, i => "P{i},{if i < 12 { 85 } else { 0 }},{i % 4 == 0},S{i % 7}")
  open_class("Name,Letters,Silent,Staircase\n{rows.join("\n")}")
}

test "the largest class is shared out, and loses nobody when a writer withdraws" {
  set_time_limit(120s)
  tab = open_largest_class()
  totals = tab.texts(css(".totals dd"))
  expect totals[0] == "1000 of 1000" and totals[2] == "20–21"
  withdraw(tab, "P3")
  expect tab.is_visible("65 unplaced") and tab.count(css(desk_names)) == 1000
}

test "in the largest class, a writer takes over every name but their own" {
  set_time_limit(120s)
  rows = List.filled_by(1000, i => "P{i},{if i < 2 { 1000 } else { 0 }},{i % 4 == 0},S{i % 2}")
  tab = open_class("Name,Letters,Silent,Staircase\n{rows.join("\n")}")
  tab.click("Withdraw P0")
  tab.type(successor_field, "P1")
  tab.click("Withdraw")
  expect tab.count(css(".writer .name")) == 999 and unplaced(tab) == ["P1"]
}

test "the largest class keeps its marks through a withdrawal" {
  set_time_limit(120s)
  tab = open_largest_class()
  tab.click("Mark all posted for P3")
  posted = tab.count(css(".writer:nth-child(4) .name"))
  hand_out_every_page(tab)
  withdraw(tab, "P3")
  expect tab.count(css(".kept .name")) == posted and tab.count(css(".unplaced, .resend")) == 0
  expect tab.texts(css(".standing")) == List.filled(11, "up to date")
}

test "whatever is pressed, the desk has each classmate once" {
  set_time_limit(120s)
  tab = open_small_class()
  for _ in 0..4 {
    tab.run_random_steps(20)
    tab.reload()
    names = tab.texts(css(desk_names))
    expect Set.of(names).size == names.size
    expect tab.texts(css(".totals dd"))[0] == "{tab.count(css(placed_names))} of {names.size}"
  }
}
