// Work that isn't saved yet is never dropped without a question.
import test_tabs { BrowserTab, css }
import ./helpers { decide, open_file, open_small_class, rows_field, title_field }

with test_tabs

const typed = "Name,Letters\nZoë,4"
const from_file = "Name\nYves"

fn open_edited() -> BrowserTab {
  tab = open_small_class()
  tab.click("Roster")
  tab.type(rows_field, typed)
  tab
}

test "the browser asks before a reload loses a half-typed roster" {
  tab = open_edited()
  tab.reload()
  expect tab.browser_messages() == ["Leave site?"]
}

test "one press of the invented class's button doesn't erase what was typed" {
  tab = open_edited()
  tab.click("Fill with the invented class")
  expect tab.value(rows_field) == typed
}

type Work = rows | title | file | decision

test "the browser asks before leaving just when some work isn't saved" {
  set_time_limit(300s)
  work = each(Work.rows, :title, :file, :decision)
  (is_finished, is_storage_full) = each((false, false), (true, false), (true, true))
  tab = open_small_class()
  tab.set_storage_full(is_storage_full)
  if work != :decision { tab.click("Roster") }
  match work {
    :rows => tab.type(rows_field, typed)
    :title => tab.type(title_field, "New")
    :file => open_file(tab, from_file.bytes)
    :decision => decide(tab, "Dan", "Forbid Ann")
  }

  if is_finished and work != :decision { tab.click(css(".verdict .primary")) }
  tab.click("Desk")
  tab.reload()
  is_saved = (is_finished or work == :decision) and not is_storage_full
  expect tab.browser_messages().has("Leave site?") == not is_saved
}

test "whatever would replace typed rows asks first, and does as it's told" {
  set_time_limit(120s)
  tab = open_edited()
  if each(true, false) {
    tab.click("Fill with the invented class")
  } else {
    open_file(tab, from_file.bytes)
  }

  answer = each("Keep them", "Drop them")
  tab.click(answer)
  expect (tab.value(rows_field) == typed) == (answer == "Keep them")
}
