// Changing an offer on the desk, enlisting a writer and sharing out afresh.
import test_tabs { css }
import ./classes { six_friends }
import ./helpers { cards, decide, open_small_class, start_with, successor_field, withdraw }

with test_tabs

test "lowering a full writer's offer passes one name on, and the last letter can't be taken away" {
  tab = open_small_class()
  tab.click("One letter fewer for Bob")
  expect tab.is_visible("Bob offers 2 letters. Ann goes to Cat.")
  tab.click("One letter fewer for Bob")
  expect cards(tab) == ["Ann: Bob Cat Dan Eve Gus", "Bob: Hal", "Cat: Ann Fay Ivy"]
  expect tab.is_disabled("One letter fewer for Bob")
}

test "a larger offer or a new volunteer takes in the unplaced" {
  tab = open_small_class()
  withdraw(tab, "Cat")
  tab.click("One more letter for Bob")
  expect cards(tab)[1] == "Bob: Ann Eve Hal Ivy"
  tab.click("Undo")
  decide(tab, "Gus", "Enlist as a writer")
  expect cards(tab)[2] == "Gus: Ivy"
}

test "sharing afresh evens out the long-silent around a pin" {
  tab = open_small_class()
  decide(tab, "Gus", "Pin Cat")
  tab.click("Share out afresh…")
  expect tab.texts(css(".comparison dd")) == ["9 → 9", "8 → 7", "0–2 → 1"]
  expect tab.texts(css("dialog .name")) == ["Fay"]
  tab.click("Share out")
  expect cards(tab) == ["Ann: Bob Cat Dan Fay", "Bob: Ann Eve Hal", "Cat: Gus Ivy"]
  tab.click("Share out afresh…")
  expect tab.is_visible("No names would move.")
}

test "Undo goes back a hundred changes, and no further" {
  set_time_limit(120s)
  tab = open_small_class()
  for _ in 0..101 { tab.click("One more letter for Ann") }
  for _ in 0..100 { tab.click("Undo") }
  expect tab.is_visible("Offers 6") and tab.is_disabled("Undo")
}

test "a new writer who gets no names is told so, and withdraws with none to pass on" {
  set_time_limit(120s)
  tab = start_with(six_friends)
  decide(tab, "Eve", "Enlist as a writer")
  expect tab.is_visible("Eve offers 1 letter.")
  expect tab.texts(css(".writer:last-child .reason"))
    == ["No names yet. Drag one here, or share out afresh."]
  tab.click("Eve's page")
  expect tab.texts(css(".greeting"))
    == ["Thank you for offering to write. There are no names for you yet."]

  for button in ["Desk", "Withdraw Eve"] { tab.click(button) }
  expect tab.is_visible("No names would move.") and not tab.is_visible(successor_field)
  tab.click("Withdraw")
  expect tab.texts(css(".withdrawn p")) == ["They had no names to pass on."]
}
