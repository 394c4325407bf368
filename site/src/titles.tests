// The invented class's title and notice belong only to a roster that's mostly its people.
import test_tabs { BrowserTab, css, open_tab }
import ./classes { six_friends, six_friends_cards }
import ./helpers {
  cards, correct_roster, keep_pairs, open_class, open_file, paste_roster, rows_field, title_field,
  unplaced,
}
import ./rules/invented

with test_tabs

const fill = "Fill with the invented class"
const with_harriet = "{six_friends}\nHarriet Bell,,,B,,Law"

fn use_roster(tab: BrowserTab) { tab.click(css(".verdict .primary")) }

// What the writers' pages are headed, and whether the desk calls the class invented.
fn billing(tab: BrowserTab) -> (Text, Bool) {
  tab.click("Desk")
  has_notice = tab.count(css(".welcome")) > 0
  tab.click("Pages")
  (tab.texts(css(".leaf .eyebrow"))[0], has_notice)
}

test "a different class doesn't inherit the invented title" {
  tab = open_tab("/")
  tab.click("Roster")
  tab.type(rows_field, "Name\nAnn")
  tab.click("Use this roster")
  expect tab.is_visible("Class reunion") and unplaced(tab) == ["Ann"]
}

test "a class that's pasted over the invented rows isn't called invented" {
  set_time_limit(120s)
  tab = open_tab("/")
  for button in ["Roster", fill] { tab.click(button) }
  paste_roster(tab, six_friends)
  use_roster(tab)
  expect billing(tab) == ("Class reunion", false)
}

test "nor is a class that has a Harriet Bell" {
  set_time_limit(120s)
  tab = open_tab("/")
  paste_roster(tab, with_harriet)
  use_roster(tab)
  expect billing(tab) == ("Class reunion", false)
}

test "the invented class keeps its title and its notice when someone is added" {
  set_time_limit(120s)
  tab = open_tab("/")
  paste_roster(tab, "{invented.roster_text}Zed Young")
  use_roster(tab)
  expect billing(tab) == ("Thornmere College, Class of 1987", true)
}

test "a class keeps its own title, though the invented rows were in the field meanwhile" {
  set_time_limit(120s)
  tab = open_tab("/")
  paste_roster(tab, six_friends)
  tab.type(title_field, "Our year")
  use_roster(tab)
  for button in ["Roster", fill] { tab.click(button) }
  paste_roster(tab, "{six_friends}\nGus")
  use_roster(tab)
  expect billing(tab) == ("Our year", false)
}

// A writer and three classmates, of whom this many have names from the invented class.
fn class_of_four(borrowed: Size) -> Text {
  invented_names = ["Harriet Bell,3", "COLIN BAGSHAW", "Patrick O’Dowd", "Fiona Aldous"]
  real_names = ["Ann,3", "Bob", "Cat", "Dan"]
  "Name,Letters\n{(invented_names[..borrowed] + real_names[borrowed..]).join("\n")}"
}

type Route = saved | pasted | filled_then_pasted | filled_then_opened

test "however a class arrives, it's billed as invented just if over half its names are" {
  set_time_limit(300s)
  (route, borrowed) = (Route.all[each(0..4)], each(2, 3))
  text = class_of_four(borrowed)
  tab = open_class(if route == :saved { text } else { class_of_four(4) }, invented.title)
  tab.click("Roster")
  if route is :filled_then_pasted | :filled_then_opened { tab.click(fill) }
  if route is :pasted | :filled_then_pasted { paste_roster(tab, text) }
  if route == :filled_then_opened { open_file(tab, text.bytes) }

  expect (tab.value(title_field) == invented.title) == (borrowed == 3)
  if route != :saved { use_roster(tab) }
  expect billing(tab)
    == if borrowed == 3 { (invented.title, true) } else { ("Class reunion", false) }
}

test "a title that's typed is kept, even the invented one, through a reload and a correction" {
  set_time_limit(300s)
  (title, is_typed_first) = (each("Our year", invented.title), each(true, false))
  tab = open_class(class_of_four(4), invented.title)
  tab.click("Roster")
  if not is_typed_first { tab.click(fill) }
  tab.type(title_field, title)
  if is_typed_first { tab.click(fill) }
  paste_roster(tab, six_friends)
  use_roster(tab)
  expect billing(tab) == (title, false)
  tab.reload()
  paste_roster(tab, with_harriet)
  use_roster(tab)
  expect billing(tab) == (title, false)
}

test "filling in the invented class offers its title, which can be rubbed out" {
  set_time_limit(120s)
  tab = open_class(class_of_four(4), invented.title)
  for button in ["Paste in your own roster", fill] { tab.click(button) }
  expect tab.value(title_field) == invented.title
  tab.type(title_field, "")
  use_roster(tab)
  expect billing(tab) == ("Class reunion", false)
}

test "a change of title alone moves nobody, and Undo brings back the old one for good" {
  set_time_limit(120s)
  tab = open_tab("/")
  paste_roster(tab, six_friends)
  tab.type(title_field, "Our year")
  use_roster(tab)
  tab.click("Roster")
  tab.type(title_field, "Forty years on")
  tab.click(keep_pairs)
  expect cards(tab) == six_friends_cards and billing(tab) == ("Forty years on", false)
  tab.click("Undo")
  expect billing(tab) == ("Our year", false)
  tab.reload()
  expect billing(tab) == ("Our year", false)
  correct_roster(tab, "{six_friends}\nGus")
  expect billing(tab) == ("Our year", false)
}
