// Work that isn't saved yet is never dropped without a question.
import test_tabs { BrowserTab }
import ./helpers { open_small_class }

with test_tabs

const field = "Rows of the roster"
const typed = "Name,Letters\nZoë,4"

fn open_edited() -> BrowserTab {
  tab = open_small_class()
  tab.click("Roster")
  tab.type(field, typed)
  tab
}

test "the browser asks before a reload loses a half-typed roster" {
  tab = open_edited()
  tab.reload()
  expect tab.browser_messages() == ["Leave site?"]
}

test "one press of the invented class's button doesn't erase what was typed" {
  tab = open_edited()
  tab.click("Fill with the invented class")
  expect tab.value(field) == typed
}
