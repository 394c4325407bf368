// Opening a class that was saved earlier.
import test_tabs { css, open_tab }
import ./classes { six_friends_cards, six_friends_with_room }
import ./helpers {
  cards, decide, hand_out_every_page, open_save, open_small_class, paste_roster, pinned,
  title_field, withdraw,
}

with test_tabs

test "a damaged save is reported" {
  tab = open_small_class()
  tab.store(:local, "reunion", "nonsense")
  tab.reload()
  expect tab.is_visible("The class that was saved here couldn't be read.")
}

// An earlier version of the page saved this, after the steps in the next test.
const decided_save: Str = embed "decided_save.json"

test "a class with every kind of decision is saved just as it always was" {
  set_time_limit(120s)
  tab = open_tab("/")
  paste_roster(tab, six_friends_with_room)
  tab.type(title_field, "Thornmere College, Class of 1987")
  tab.click("Use this roster")
  hand_out_every_page(tab)
  tab.click("Posted to Dan")
  decide(tab, "Ann", "Pin Bob")
  decide(tab, "Eve", "Forbid Cat")
  withdraw(tab, "Ann")
  expect tab.stored(:local, "reunion") == decided_save
}

test "an earlier save opens with its typed title, its marks and every decision" {
  tab = open_save(decided_save)
  expect tab.texts(css(".masthead .eyebrow")) == ["Thornmere College, Class of 1987"]
  expect tab.count(css(".welcome, .alert")) == 0
  expect cards(tab) == ["Bob: Ann Cat Eve", "Cat: Bob Fay"] and pinned(tab) == ["Ann"]
  expect tab.texts(css(".withdrawn h3, .withdrawn .kept .name")) == ["Ann", "Dan"]
  expect tab.is_checked("Posted to Dan")
  tab.click("Private notes")
  expect tab.texts(css(".apart li span")) == ["Cat and Eve"]
  for (writer, note) in [("Bob", "New: Eve."), ("Cat", "New: Fay.")] {
    tab.click("{writer}'s page")
    expect tab.texts(css(".leaf .notes p")) == [note]
    tab.click("Desk")
  }

  tab.click("Bring back Ann")
  expect cards(tab) == six_friends_cards
  expect tab.texts(css(".standing")) == List.filled(3, "up to date")
}
