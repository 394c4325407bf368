// One writer takes over from another, by the choice in the withdrawal's dialog.
import test_tabs { BrowserTab, css, open_tab }
import ./classes { six_friends, six_friends_cards, six_friends_with_room }
import ./helpers {
  cards, decide, hand_out_every_page, open_class, pinned, reasons, start_with, successor_field,
  withdraw,
}
import ./rules/samples { no_tie }

with test_tabs

fn choices(tab: BrowserTab) -> List<Text> { tab.texts(css("dialog option")) }

fn heirs(tab: BrowserTab) -> List<Text> { tab.texts(css("dialog .heir")) }

fn hand_over(tab: BrowserTab, writer: Str, successor: Str) {
  tab.click("Withdraw {writer}")
  tab.type(successor_field, successor)
  tab.click("Withdraw")
}

test "the preview follows the choice, which changes nothing and isn't remembered" {
  tab = open_class(six_friends_with_room)
  tab.click("Withdraw Ann")
  expect choices(tab) == ["Share them out", "Bob", "Cat"]
  expect tab.texts(css("dialog .name")) == ["Dan", "Eve", "Fay"]
  expect heirs(tab) == ["Bob", "Cat", "Cat"]

  tab.type(successor_field, "Bob")
  expect heirs(tab) == ["Bob", "Bob", "Bob"]
  expect tab.texts(css(".comparison dd")) == ["6 → 6", "6 → 4", "0–1 → 0–1"]
  expect tab.texts(css("dialog .reason")) == ["read Law together", no_tie, no_tie]
  tab.type(successor_field, "Share them out")
  expect heirs(tab) == ["Bob", "Cat", "Cat"]
  tab.type(successor_field, "Cat")
  expect heirs(tab) == ["Cat", "Cat", "Cat"] and tab.texts(css(".comparison dd"))[1] == "6 → 5"

  tab.click("Leave it as it is")
  expect cards(tab) == six_friends_cards and tab.is_disabled("Undo")
  tab.click("Withdraw Ann")
  expect tab.value(successor_field) == "" and heirs(tab) == ["Bob", "Cat", "Cat"]
}

test "only the successor's page changes, and the names return with the writer" {
  tab = open_class(six_friends_with_room)
  hand_out_every_page(tab)
  hand_over(tab, "Ann", "Bob")
  tab.reload()
  expect cards(tab) == ["Bob: Ann Cat Dan Eve Fay", "Cat: Bob"] and pinned(tab).is_empty()
  expect reasons(tab)[2] == "read Law together"
  expect tab.texts(css(".withdrawn .heir")) == ["Bob", "Bob", "Bob"]
  expect tab.texts(css(".standing")) == ["changed", "up to date"]
  tab.click("Bob's page")
  expect tab.texts(css(".leaf .notes p")) == ["New: Dan, Eve and Fay."]

  for button in ["Desk", "Bring back Ann"] { tab.click(button) }
  expect cards(tab) == six_friends_cards
    and tab.texts(css(".standing")) == List.filled(3, "up to date")
}

test "a takeover releases a pin, and one Undo takes it all back" {
  set_time_limit(120s)
  tab = open_class(six_friends_with_room)
  decide(tab, "Eve", "Pin Ann")
  hand_over(tab, "Ann", "Cat")
  taken_over: List<Text> = ["Bob: Ann Cat", "Cat: Bob Dan Eve Fay"]
  expect cards(tab) == taken_over and pinned(tab).is_empty()
  tab.click("Undo")
  expect cards(tab) == six_friends_cards and pinned(tab) == ["Eve"]
  tab.click("Redo")
  expect cards(tab) == taken_over and pinned(tab).is_empty()
}

test "names that were taken over may move when the class is shared afresh" {
  tab = open_class(six_friends_with_room)
  hand_over(tab, "Ann", "Bob")
  for button in ["Share out afresh…", "Share out"] { tab.click(button) }
  expect cards(tab) == ["Bob: Ann Cat Dan", "Cat: Bob Eve Fay"]
}

test "a posted letter isn't taken over, even once it's unmarked" {
  set_time_limit(120s)
  tab = open_class(six_friends_with_room)
  tab.click("Posted to Eve")
  hand_over(tab, "Ann", "Bob")
  expect cards(tab) == ["Bob: Ann Cat Dan Fay", "Cat: Bob"]
  expect tab.texts(css(".kept .name")) == ["Eve"]
  tab.click("Posted to Eve")
  expect cards(tab) == ["Bob: Ann Cat Dan Fay", "Cat: Bob Eve"]
}

test "there's no choice without a name to pass on, or another writer" {
  tab = open_class(six_friends_with_room)
  for button in ["Mark all posted for Cat", "Withdraw Cat"] { tab.click(button) }
  expect not tab.is_visible(successor_field)
  for button in ["Withdraw", "Withdraw Ann"] { tab.click(button) }
  expect tab.is_visible(successor_field) and choices(tab) == ["Share them out", "Bob"]
  for button in ["Withdraw", "Withdraw Bob"] { tab.click(button) }
  expect not tab.is_visible(successor_field) and heirs(tab) == List.filled(5, "Unplaced")
}

test "with the choice untouched, the invented class is shared out as it always was" {
  tab = open_tab("/")
  withdraw(tab, "Raymond Chan")
  (names, writers) = (tab.texts(css(".withdrawn .name")), tab.texts(css(".withdrawn .heir")))
  expect List.filled_by(names.size, i => "{names[i]} to {writers[i]}").sorted() == [
    "Alison Carmody to Ruth Trevelyan",
    "Catriona Rourke to Ruth Trevelyan",
    "Harriet Bell to Meera Ghosh",
    "Howard Slade to Harriet Bell",
    "Janet Winslow to Meera Ghosh",
    "Julian Naylor to Tunde Adeyemi",
    "Meera Ghosh to Harriet Bell",
  ]
}

fn shortfall(tab: BrowserTab) -> Text { tab.texts(css(".shortfall")).join("") }

test "a successor's offer isn't stretched, and the dialog says how much more room is needed" {
  tab = open_class(six_friends_with_room)
  for _ in 0..3 { tab.click("One letter fewer for Bob") }
  tab.click("Withdraw Ann")
  expect shortfall(tab) == ""
  tab.type(successor_field, "Cat")
  expect shortfall(tab) == ""
  tab.type(successor_field, "Bob")
  expect heirs(tab) == ["Bob", "Cat", "Cat"]
  expect shortfall(tab)
    == "Bob can take only 1 of the 3 names, so the rest are shared out. Their offer is 2 letters short."
  tab.click("Withdraw")
  expect cards(tab) == ["Bob: Ann Cat Dan", "Cat: Bob Eve Fay"] and tab.is_visible("Offers 3")
}

test "a full successor takes none, and the keys undo and redo the withdrawal" {
  set_time_limit(120s)
  tab = start_with(six_friends_with_room)
  for _ in 0..4 { tab.click("One letter fewer for Bob") }
  tab.click("Withdraw Ann")
  tab.type(successor_field, "Bob")
  expect shortfall(tab)
    == "Bob can't take any, so the names are shared out. Their offer is 3 letters short."
  tab.click("Withdraw")
  shared_out: List<Text> = ["Bob: Ann Cat", "Cat: Bob Dan Eve Fay"]
  expect cards(tab) == shared_out
  tab.press("ctrl+z")
  expect cards(tab) == six_friends_cards
  tab.press("ctrl+shift+z")
  expect cards(tab) == shared_out
  tab.click("Bring back Ann")
  expect tab.is_visible("Ann is writing again. 3 names have a new writer.")
}

test "a forbidden name is shared out instead, and the dialog doesn't say why" {
  set_time_limit(120s)
  tab = open_class(six_friends_with_room)
  decide(tab, "Eve", "Forbid Bob")
  tab.click("Withdraw Ann")
  tab.type(successor_field, "Bob")
  expect heirs(tab) == ["Bob", "Cat", "Bob"]
  expect shortfall(tab) == "Bob can take only 2 of the 3 names, so the rest are shared out."
  tab.click("Withdraw")
  expect cards(tab) == ["Bob: Ann Cat Dan Fay", "Cat: Bob Eve"]
}

test "a successor's own letter is shared out instead" {
  tab = open_class(six_friends_with_room)
  for button in ["One more letter for Ann", "Withdraw Bob"] { tab.click(button) }
  tab.type(successor_field, "Cat")
  expect tab.texts(css("dialog .name")) == ["Ann", "Cat"] and heirs(tab) == ["Cat", "Ann"]
  expect shortfall(tab)
    == "Cat can take only 1 of the 2 names, so the rest are shared out. Nobody writes their own letter."
}

test "the dialog doesn't say that the rest are shared out if one would be unplaced" {
  set_time_limit(120s)
  tab = open_class(six_friends)
  tab.click("Withdraw Bob")
  tab.type(successor_field, "Cat")
  expect heirs(tab) == ["Unplaced", "Unplaced"]
  expect shortfall(tab)
    == "Cat can't take any. Their offer is 1 letter short. Nobody writes their own letter."

  tab.click("Leave it as it is")
  decide(tab, "Eve", "Forbid Bob")
  tab.click("Withdraw Ann")
  tab.type(successor_field, "Bob")
  expect heirs(tab) == ["Bob", "Unplaced", "Bob"]
  expect shortfall(tab) == "Bob can take only 2 of the 3 names."

  tab.click("Leave it as it is")
  for _ in 0..5 { tab.click("One more letter for Cat") }
  tab.click("Withdraw Ann")
  tab.type(successor_field, "Bob")
  expect heirs(tab) == ["Bob", "Cat", "Bob"]
  expect shortfall(tab) == "Bob can take only 2 of the 3 names, so the rest are shared out."
}

test "Undo's keys can't withdraw the chosen writer behind the dialog" {
  tab = open_class(six_friends_with_room)
  withdraw(tab, "Bob")
  for button in ["Bring back Bob", "Withdraw Ann"] { tab.click(button) }
  tab.type(successor_field, "Bob")
  tab.press_in("Withdraw", "ctrl+z")
  expect choices(tab) == ["Share them out", "Bob", "Cat"] and heirs(tab) == ["Bob", "Bob", "Bob"]
}

test "the choice works by keyboard" {
  set_time_limit(120s)
  tab = open_class(six_friends_with_room)
  tab.press_in("Withdraw Ann", "enter")
  tab.press("shift+tab")
  expect tab.is_focused(successor_field)
  tab.press("down")
  expect heirs(tab) == ["Bob", "Bob", "Bob"] and tab.is_focused(successor_field)
  for key in ["tab", "tab", "enter"] { tab.press(key) }
  expect cards(tab) == ["Bob: Ann Cat Dan Eve Fay", "Cat: Bob"]
}

test "the dialog fits a phone, with a long name chosen" {
  set_time_limit(120s)
  long_name = "Bartholomew Featherstonehaugh-Cholmondeley the Younger"
  tab = open_class(six_friends_with_room.replace("Bob,6", "{long_name},2"))
  tab.resize(360, 640)
  tab.click("Withdraw Ann")
  tab.type(successor_field, long_name)
  expect not tab.overflows_horizontally(css("dialog"))
  for target in [successor_field, css(".shortfall"), css("dialog li:first-child"), "Withdraw"] {
    box = tab.bounding_box(target)
    expect box.x >= 0.0
      and box.x + box.width <= 360.0
      and box.y >= 0.0
      and box.y + box.height <= 640.0
  }
}

test "on a phone held sideways, the names can be scrolled to and the buttons stay in view" {
  set_time_limit(120s)
  tab = open_class(six_friends_with_room)
  tab.resize(740, 360)
  tab.click("Withdraw Ann")
  buttons = tab.bounding_box(css("dialog footer"))
  field = tab.bounding_box(successor_field)
  expect field.y >= 0.0
    and field.y + field.height <= buttons.y
    and buttons.y + buttons.height <= 360.0
  tab.scroll_by(css("dialog"), 0.0, 1000.0)
  names = tab.bounding_box(css("dialog .destinations"))
  expect names.y >= 0.0 and names.y + names.height <= tab.bounding_box("Withdraw").y
}
