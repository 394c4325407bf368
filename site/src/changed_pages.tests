// Pages that are marked as handed out, and what they say once they've changed.
import test_tabs { BrowserTab, css }
import ./classes { six_friends, two_staircases }
import ./helpers {
  correct_roster, decide, hand_out_every_page, open_class, open_save, start_with, withdraw,
}

with test_tabs

fn show(tab: BrowserTab, pages: Str) {
  tab.click("Pages")
  tab.click(css(".writers [role=tab]", showing: pages))
}

fn hand_out(tab: BrowserTab, pages: Str) {
  show(tab, pages)
  tab.click("Mark as handed out")
  tab.click("Desk")
}

// Pages and the desk have to agree. This ends on the desk.
fn standings(tab: BrowserTab) -> List<Text> {
  tab.click("Pages")
  found = tab.texts(css(".index .standing"))
  tab.click("Desk")
  expect tab.texts(css(".writer .standing")) == found
  found
}

// Every page's notes, as in "Ann: New: Eve.", and the text that's copied. This ends on the desk.
fn read_pages(tab: BrowserTab) -> (List<Text>, Text) {
  show(tab, "Every page")
  writers = tab.texts(css(".leaf h2"))
  notes = List.filled_by(writers.size, i => {
    ([writers[i]] + tab.texts(css(".leaf:nth-of-type({i + 1}) .notes p"))).join(": ")
  })

  tab.click("Copy")
  tab.click("Desk")
  (notes, tab.copied() else "")
}

test "only marking hands a page out, only those on show, and it can be undone" {
  tab = open_class(two_staircases)
  show(tab, "Bob")
  for button in ["Print", "Copy"] { tab.click(button) }
  expect standings(tab) == ["not handed out", "not handed out"]
  hand_out(tab, "Bob")
  decide(tab, "Dan", "Pin Bob")
  expect standings(tab) == ["not handed out", "changed"]
  expect read_pages(tab).0 == ["Ann", "Bob: New: Dan."]
  for _ in 0..2 { tab.click("Undo") }
  expect standings(tab) == ["not handed out", "not handed out"]
}

test "a page is changed just while its names differ, and never says why" {
  set_time_limit(120s)
  tab = open_class(two_staircases)
  hand_out_every_page(tab)
  tab.click("Posted to Fay")
  expect standings(tab) == ["up to date", "up to date"]
  decide(tab, "Dan", "Pin Bob")
  after_pin = read_pages(tab)
  expect after_pin.0 == ["Ann: No longer needed: Dan.", "Bob: New: Dan."]
  tab.click("Undo")
  expect standings(tab) == ["up to date", "up to date"]
  decide(tab, "Dan", "Forbid Ann")
  expect read_pages(tab) == after_pin

  hand_out(tab, "Bob")
  expect standings(tab) == ["changed", "up to date"]
  for button in ["Allow Ann", "Pin Ann"] { decide(tab, "Dan", button) }
  expect standings(tab) == ["up to date", "changed"]
  expect read_pages(tab).0 == ["Ann", "Bob: No longer needed: Dan."]
}

test "the record lasts through a corrected roster and a reload, and the notes are copied" {
  tab = open_class(two_staircases)
  hand_out_every_page(tab)
  correct_roster(
    tab,
    two_staircases.replace("\nFay,,,B,", "").replace("1 Mill Lane", "2 High Street"),
  )
  tab.reload()
  (notes, copied) = read_pages(tab)
  expect notes == ["Ann: New address: Cat.", "Bob: No longer needed: Fay."]
  expect copied == """
    Dear Ann,

    Thank you for writing to 3 classmates. Please begin with the one we haven't heard from since graduation.

    New address: Cat.

    Cat (long-silent): same staircase
      2 High Street
    Bob: same class, no closer tie on record
    Dan: same staircase


    Dear Bob,

    Thank you for writing to 2 classmates. Please begin with the one we haven't heard from since graduation.

    No longer needed: Fay.

    Eve (long-silent): same staircase
    Ann: same class, no closer tie on record

    """
}

test "the changed pages are copied and marked together, which leaves none" {
  tab = open_class(two_staircases)
  hand_out(tab, "Ann")
  decide(tab, "Dan", "Pin Bob")
  tab.click("1 page has changed since being handed out")
  tab.click("Copy")
  expect tab.copied() is some(text)
    and text.starts_with("Dear Ann")
    and not text.contains("Dear Bob")
  tab.click("Mark as handed out")
  expect tab.is_visible("No page has changed since it was handed out.")
  expect ["Print", "Copy", "Mark as handed out"].all(button => tab.is_disabled(button))
  expect standings(tab) == ["up to date", "not handed out"] and tab.count(css(".resend")) == 0
}

test "a tab that missed another's change doesn't mark pages that it hasn't shown" {
  tab = open_class(two_staircases)
  saved = tab.stored(:local, "reunion")
  decide(tab, "Dan", "Pin Bob")
  tab.store(:local, "reunion", saved, is_heard: false)
  hand_out_every_page(tab)
  expect standings(tab) == ["not handed out", "not handed out"]
}

// The invented class, as the page saved it before there were marks.
const unmarked_save: Str = embed "unmarked_save.json"

test "an older save has no marks, and a withdrawal changes four pages until the writer returns" {
  set_time_limit(120s)
  tab = open_save(unmarked_save)
  expect tab.count(css(".alert")) == 0
  expect tab.is_visible("0 of 96, and 0 of the 29 long-silent, have been posted a letter.")
  expect standings(tab) == List.filled(12, "not handed out")
  hand_out_every_page(tab)
  withdraw(tab, "Raymond Chan")
  show(tab, "Changed pages")
  tab.set_printing(true)
  expect tab.texts(css(".leaf h2"))
    == ["Tunde Adeyemi", "Harriet Bell", "Meera Ghosh", "Ruth Trevelyan"]
  expect tab.texts(css(".leaf:first-of-type .notes")) == ["New: Julian Naylor."]
  expect not tab.is_visible("changed")

  tab.set_printing(false)
  expect tab.is_visible("changed")
  tab.click("Desk")
  tab.click("Bring back Raymond Chan")
  expect standings(tab) == List.filled(12, "up to date")
}

test "marking several letters or pages has a message, and the desk counts the changed pages" {
  set_time_limit(120s)
  tab = start_with(six_friends)
  tab.click("Mark all posted for Cat")
  expect tab.is_visible("All of Cat's letters are marked as posted.")
  hand_out_every_page(tab)
  expect tab.is_visible("3 pages are marked as handed out.")
  decide(tab, "Eve", "Pin Bob")
  expect tab.texts(css(".resend")) == ["2 pages have changed since being handed out"]
}
