// Pasting a roster or opening a file, and what the summary says before it's used.
import test_tabs { css, open_tab }
import ./classes { five, six_friends, small_cards, small_roster }
import ./helpers {
  cards, decide, keep_pairs, open_class, open_file, open_small_class, paste_roster, rows_field,
  start_with, title_field,
}

with test_tabs

test "a pasted roster replaces the invented class, and that can be undone" {
  tab = open_tab("/")
  tab.click("Paste in your own roster")
  expect tab.value(rows_field) == ""
  tab.paste(rows_field, small_roster.replace(",", "\t").replace("Address", "Phone"))
  expect tab.is_visible("9 classmates, 3 long-silent, and 3 volunteers offering 11 letters.")
  expect tab.is_visible("Columns that won't be used: Phone.")
  tab.type(title_field, "Small College")
  tab.click("Use this roster")
  expect cards(tab) == small_cards and tab.is_visible("Small College")
  tab.click("Undo")
  expect cards(tab).size == 12
}

test "a mistake is pointed out, and the half-finished roster waits in its section" {
  tab = open_small_class()
  tab.click("Roster")
  tab.type(rows_field, "Name,Silent\nAnn,maybe")
  expect tab.has_text(css(".verdict"), "Line 2: Silent should be yes or no, not “maybe”.")
  expect tab.count(css(".verdict button")) == 0
  tab.click("Desk")
  expect cards(tab) == small_cards
  tab.click("Roster")
  expect tab.value(rows_field) == "Name,Silent\nAnn,maybe"
  tab.click("Discard edits")
  expect tab.value(rows_field).contains("1 Mill Lane") and tab.is_disabled(keep_pairs)
}

test "latecomers' rows from a spreadsheet are refused until they come with its headings" {
  sheet = six_friends.replace(",", "\t")
  latecomers = "Gus\t\tyes\tB\tChapel\tLaw\nHal\t4\t\tC\t\tArt"
  tab = open_class("Name\nZoë")
  paste_roster(tab, sheet)
  tab.click("Use this roster")
  tab.click("Roster")
  paste_roster(tab, "{tab.value(rows_field)}{latecomers}")
  expect tab.texts(css(".verdict p")) == [
    "Line 8: This row has tabs, but the headings don't. Paste the whole spreadsheet again, with its headings.",
  ]
  expect tab.count(css(".verdict button")) == 0
  paste_roster(tab, "{sheet}\n{latecomers}")
  expect tab.is_visible("8 classmates, 2 long-silent, and 4 volunteers offering 14 letters.")
}

test "a corrected roster keeps a forbidden pair apart, whether or not it's shared afresh" {
  (button, ivys_writer) = each((keep_pairs, "Cat"), ("Use it, and share out afresh", "Ann"))
  tab = open_small_class()
  decide(tab, "Dan", "Forbid Ann")
  tab.click("Roster")
  paste_roster(tab, tab.value(rows_field).replace("Ivy,,,A (3)", "Ivy,,,A (1)"))
  tab.click(button)
  expect cards(tab)[2].starts_with("Cat: Dan")
  expect cards(tab).any(card => card.starts_with(ivys_writer) and card.ends_with("Ivy"))
}

test "a roster warns if it would undo what was decided on the desk" {
  tab = open_small_class()
  paste_roster(tab, small_roster.replace("Dan", "Daniel"))
  tab.click("Desk")
  decide(tab, "Dan", "Forbid Ann")
  tab.click("One letter fewer for Ann")
  tab.click("Roster")
  expect tab.texts(css(".verdict .danger")) == [
    "Missing from this roster: Dan.",
    "Ann and Dan would no longer be kept apart.",
    "Ann's offer would go from 4 to 5.",
  ]
}

test "a corrected roster names those whom it drops or respells, and can still be used" {
  tab = open_class(five)
  paste_roster(tab, five.replace("Cat", "Kat").replace("Dan", "DAN").replace("Eve,,B,", "Fay,,,"))
  expect tab.texts(css(".verdict .danger")) == ["Missing from this roster: Cat and Eve."]
  tab.click(keep_pairs)
  expect tab.texts(css(".writer .name")).sorted() == ["Ann", "Bob", "DAN", "Fay", "Kat"]
}

test "of twelve who are missing, it names ten and counts the rest" {
  set_time_limit(120s)
  tab = open_tab("/")
  tab.click("Roster")
  paste_roster(tab, tab.value(rows_field).lines()[..85].join("\n"))
  expect tab.texts(css(".verdict .danger")) == [
    "Missing from this roster: Bronwen Walters, Felix Weiss, Camilla Whitlock, Desmond Wilde, Janet Winslow, Michael Wong, Olivia Wren, Crispin Wyatt, Theresa Yardley, Emre Yilmaz and 2 more.",
  ]
  tab.click(keep_pairs)
  expect tab.texts(css(".totals dd"))[0] == "84 of 84"
}

test "a roster can come from a file, or be the invented one again" {
  tab = open_small_class()
  tab.click("Roster")
  open_file(tab, "Name,Letters\nZoë,1".bytes)
  expect tab.is_visible("1 classmate, 0 long-silent, and 1 volunteer offering 1 letter.")
  tab.click("Fill with the invented class")
  tab.click("Use this roster")
  expect cards(tab).size == 12
}

test "a file in Latin-1 is refused, and leaves the rows as they were" {
  set_time_limit(120s)
  tab = start_with(six_friends)
  tab.click("Roster")
  rows = tab.value(rows_field)
  open_file(tab, concat(["Name\nZo", [0xeb]]))
  expect tab.is_visible("That file isn't UTF-8 text. Copy its rows and paste them here.")
  expect tab.value(rows_field) == rows and rows.contains("Fay")
}
