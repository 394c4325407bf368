// A comma in a cell separates entries, except in brackets or under Subject.
import test_tabs { css, open_tab }
import ./helpers { cards, keep_pairs, open_save, reasons, start_with }
import ./rules/samples { no_tie }

with test_tabs

// A spreadsheet with these cells under one heading. Ann is the only writer.
fn column(heading: Str, cells: [Str]) -> Text {
  starts = ["Ann\t3", "Bob\t", "Cat\t", "Dan\t"]
  rows = List.filled_by(cells.size, i => "{starts[i]}\t{cells[i]}")
  "Name\tLetters\t{heading}\n{rows.join("\n")}"
}

test "each entry of a list with commas makes a tie, and a comma at the end makes none" {
  tab = start_with(column("Team", ["Hockey, Cricket,", "Cricket", "Tennis,"]))
  expect reasons(tab) == ["Cricket together", no_tie]
}

test "years belong to the entry that they follow, and a comma in brackets lists years" {
  clubs = column("Clubs", ["Chess,Drama (2, 4)", "Chess (1)", "Drama (1)", "Film, Drama (4)"])
  tab = start_with(clubs)
  expect reasons(tab) == ["Chess together in first year", no_tie, "Drama together in fourth year"]
}

test "a subject with a comma is one subject" {
  subject = "Politics, Philosophy and Economics"
  tab = start_with(column("Subject", [subject, subject, "Politics"]))
  expect reasons(tab) == ["read {subject} together", no_tie]
}

test "the guide beside the roster gives the rule and its limit" {
  tab = open_tab("/")
  tab.click("Roster")
  guide = tab.texts(css(".editor aside p")).join(" ")
  expect guide.contains("a comma outside brackets, separates entries")
  expect guide.contains("a name with a comma in it is read as two")
}

// In this save, "Hockey, Cricket" and "Tennis,Fives" are each the name of one team.
const unsplit_save: Str = embed "unsplit_save.json"

test "a saved class opens as it was, and its lists are split when its roster is next used" {
  tab = open_save(unsplit_save)
  expect cards(tab) == ["Ann: Cat", "Bob: Dan"] and reasons(tab) == [no_tie, no_tie]

  tab.click("Roster")
  tab.click(keep_pairs)
  expect cards(tab) == ["Ann: Cat", "Bob: Dan"] and reasons(tab) == [no_tie, "Tennis together"]
  tab.click("Roster")
  expect tab.is_disabled(keep_pairs)

  tab.click("Undo")
  tab.click("Use it, and share out afresh")
  expect cards(tab) == ["Ann: Dan", "Bob: Cat"]
  expect reasons(tab) == ["Cricket together in second year", "Fives together"]
}
