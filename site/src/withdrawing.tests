// Withdrawing a writer and bringing them back, with Undo and a second tab.
import test_tabs { css, open_tab }
import ./classes { small_cards }
import ./helpers { cards, open_small_class, unplaced, withdraw }

with test_tabs

const without_cat: List<Text> = ["Ann: Bob Cat Dan Fay Gus", "Bob: Ann Eve Hal"]

test "a withdrawal is previewed, and then does what the preview said" {
  tab = open_small_class()
  tab.click("Withdraw Cat")
  expect tab.texts(css("dialog .name")) == ["Fay", "Ivy"]
  expect tab.texts(css("dialog .heir")) == ["Ann", "Unplaced"]
  tab.click("Withdraw")
  expect cards(tab) == without_cat
  expect tab.is_visible("Cat has withdrawn. Fay goes to Ann. Ivy is now unplaced.")
  expect tab.texts(css(".writer .moved .name")) == ["Fay"]
  expect tab.texts(css(".withdrawn .heir")) == ["Ann", "Unplaced"]
  expect unplaced(tab) == ["Ivy"]
  expect tab.texts(css(".unplaced .reason")) == ["Every writer has all the letters they offered."]
  expect tab.texts(css(".totals dd")) == ["8 of 9", "7", "1–2", "0"]
}

test "closing the preview changes nothing" {
  tab = open_small_class()
  tab.click("Withdraw Cat")
  tab.press("escape")
  expect cards(tab) == small_cards and tab.is_disabled("Undo")
}

test "a writer who comes back after a reload gets their names back" {
  tab = open_small_class()
  withdraw(tab, "Cat")
  tab.reload()
  expect cards(tab) == without_cat
  tab.click("Bring back Cat")
  expect cards(tab) == small_cards and tab.count(css(".tray")) == 0
}

test "if every writer withdraws, the whole class is unplaced" {
  tab = open_small_class()
  withdraw(tab, "Ann")
  expect tab.is_visible("Ann has withdrawn. 1 name has a new writer. 3 names are now unplaced.")
  for name in ["Bob", "Cat"] { withdraw(tab, name) }
  expect tab.is_visible("Cat has withdrawn. 3 names are now unplaced.")
  expect tab.count(css(".unplaced .reason", text: "There's no volunteer to write to them.")) == 9
  expect tab.texts(css(".totals dd")) == ["0 of 9", "0", "0", "0"]
}

test "a change can be undone and redone, by the buttons or the keys" {
  tab = open_small_class()
  withdraw(tab, "Cat")
  tab.click("Undo")
  expect cards(tab) == small_cards
  tab.click("Redo")
  expect cards(tab) == without_cat
  tab.press("ctrl+z")
  expect cards(tab) == small_cards
}

test "another tab's change closes the dialog, and can't be undone from here" {
  tab = open_small_class()
  withdraw(tab, "Cat")
  tab.click("Withdraw Bob")
  open_tab("/").click("Bring back Cat")
  expect cards(tab) == small_cards and tab.is_disabled("Undo") and tab.count(css("dialog")) == 0
}

test "a tab that missed another's change doesn't save over it" {
  tab = open_small_class()
  saved = tab.stored(:local, "reunion")
  withdraw(tab, "Cat")
  tab.store(:local, "reunion", saved, is_heard: false)
  withdraw(tab, "Bob")
  expect tab.is_visible("This was changed in another tab. Have a look, and try again.")
  expect cards(tab) == small_cards and tab.is_disabled("Undo")
}

test "a writer who comes back doesn't take a name from the one they inherited it from" {
  tab = open_small_class()
  for name in ["Cat", "Ann"] { withdraw(tab, name) }
  tab.reload()
  for name in each(["Cat", "Ann"], ["Ann", "Cat"]) { tab.click("Bring back {name}") }
  expect cards(tab) == small_cards
}
