// Pinning and forbidding a pair, in a classmate's dialog.
import test_tabs { css, open_tab, wait }
import ./classes { six_friends, small_cards }
import ./helpers { cards, decide, open_small_class, pinned, start_with, unplaced }

with test_tabs

test "a classmate's dialog lists the other writers, closest first" {
  tab = open_small_class()
  tab.click(css("button.name", text: "Gus"))
  expect tab.texts(css(".life")) == ["Staircase A in second and third years · Law"]
  expect tab.texts(css(".candidates .name")) == ["Ann", "Cat", "Bob"]
  expect tab.texts(css(".candidates small")) == ["4 of 5", "2 of 3", "3 of 3"]
  expect tab.texts(css(".candidates .writing .name")) == ["Ann"]
  expect tab.texts(css(".candidates .reason"))
    == ["same staircase in second year; read Law together", "read Law together", "no tie on record"]
}

test "pinning to a full writer says who made room" {
  tab = open_small_class()
  decide(tab, "Ivy", "Pin Bob")
  expect cards(tab) == ["Ann: Bob Cat Dan Gus", "Bob: Eve Hal Ivy", "Cat: Ann Fay"]
  expect tab.is_visible("Ivy is pinned to Bob. Ann goes to Cat.")
  expect pinned(tab) == ["Ivy"]
  decide(tab, "Ivy", "Unpin Bob")
  expect tab.count(css(".pin")) == 0 and cards(tab)[1] == "Bob: Eve Hal Ivy"
}

test "the message after a pin keeps clear of the dialog's Done button" {
  set_time_limit(120s)
  (width, height) = each((1280, 900), (1000, 700), (360, 740))
  tab = open_tab("/")
  tab.resize(width, height)
  tab.click(css("button.name", text: "Rupert Ashby"))
  tab.click("Pin Gareth Howells")
  wait(1s)
  expect not tab.bounding_box(css(".toast")).overlaps(tab.bounding_box("Done"))
}

test "a pin beyond a writer's offer is refused" {
  tab = open_small_class()
  for name in ["Ann", "Eve", "Hal", "Ivy"] { decide(tab, name, "Pin Bob") }
  expect tab.is_visible("All of Bob's letters are pinned. Unpin one, or raise the offer.")
  expect cards(tab) == small_cards
}

test "a forbidden pair is parted, can't be pinned, and is only listed in the private notes" {
  tab = open_small_class()
  tab.click(css("button.name", text: "Dan"))
  tab.click("Pin Ann")
  tab.click("Forbid Ann")
  expect tab.is_disabled("Pin Ann")
  tab.reload()
  expect cards(tab) == ["Ann: Bob Cat Gus", "Bob: Ann Eve Hal", "Cat: Dan Fay Ivy"]
  expect not tab.is_visible("Ann and Dan") and tab.count(css(".pin")) == 0
  tab.click("Private notes")
  expect tab.is_visible("Ann and Dan")
}

test "someone who's forbidden every writer is unplaced until one is allowed" {
  tab = open_small_class()
  for writer in ["Ann", "Bob", "Cat"] { decide(tab, "Ivy", "Forbid {writer}") }
  expect tab.texts(css(".unplaced .reason"))
    == ["No writer who could take them has a letter to spare."]
  tab.click(css("button.name", text: "Ivy"))
  expect tab.texts(css("dialog p .reason")) == ["Every writer is forbidden to write to them."]
  tab.click("Done")
  tab.click("Private notes")
  tab.click("Allow Cat and Ivy")
  expect cards(tab) == small_cards
}

test "a pin can leave a writer unplaced, with the only letter to spare" {
  set_time_limit(120s)
  tab = start_with("Name,Letters\nAnn,2\nBob,1\nCat,")
  decide(tab, "Cat", "Pin Bob")
  expect cards(tab) == ["Ann: Bob", "Bob: Cat"] and unplaced(tab) == ["Ann"]
  expect tab.texts(css(".totals > :last-child > *")) == ["letter to spare", "1"]
  only_self = "They're the only writer with a letter to spare."
  expect tab.texts(css(".unplaced .reason")) == [only_self]
  tab.click(css("button.name", text: "Ann"))
  expect tab.texts(css("dialog p .reason")) == [only_self]
}

test "forbidding, allowing, sharing afresh and unpinning each have their message" {
  set_time_limit(120s)
  tab = start_with(six_friends)
  decide(tab, "Eve", "Forbid Ann")
  expect tab.is_visible("Quietly noted. Eve goes to Bob.")
  decide(tab, "Eve", "Allow Ann")
  expect tab.is_visible("That pair is allowed again.") and cards(tab)[1] == "Bob: Ann Cat Eve"
  for button in ["Share out afresh…", "Share out"] { tab.click(button) }
  expect tab.is_visible("Shared out afresh. Eve goes to Ann.")
  for button in ["Pin Ann", "Unpin Ann"] { decide(tab, "Eve", button) }
  expect tab.is_visible("Eve is no longer pinned.")
}
