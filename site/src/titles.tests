// The invented class's title and notice belong only to a roster that's mostly its people.
import test_tabs { BrowserTab, css, open_tab }
import ./helpers { only_bob_spare, paste_roster }
import ./rules/invented

with test_tabs

const title_field = "Title on the writers' pages"
const fill = "Fill with the invented class"
const with_harriet = "{only_bob_spare}\nHarriet Bell,,,B,,Law"

fn use_roster(tab: BrowserTab) { tab.click(css(".verdict .primary")) }

// What the writers' pages are headed, and whether the desk calls the class invented.
fn billing(tab: BrowserTab) -> (Text, Bool) {
  tab.click("Desk")
  has_notice = tab.count(css(".welcome")) > 0
  tab.click("Pages")
  (tab.texts(css(".leaf .eyebrow"))[0], has_notice)
}

test "a class that's pasted over the invented rows isn't called invented" {
  set_time_limit(120s)
  tab = open_tab("/")
  for button in ["Roster", fill] { tab.click(button) }
  paste_roster(tab, only_bob_spare)
  use_roster(tab)
  expect billing(tab) == ("Class reunion", false)
}

test "nor is a class that has a Harriet Bell" {
  set_time_limit(120s)
  tab = open_tab("/")
  paste_roster(tab, with_harriet)
  use_roster(tab)
  expect billing(tab) == ("Class reunion", false)
}

test "the invented class keeps its title and its notice when someone is added" {
  set_time_limit(120s)
  tab = open_tab("/")
  paste_roster(tab, "{invented.roster_text}Zed Young")
  use_roster(tab)
  expect billing(tab) == ("Thornmere College, Class of 1987", true)
}

test "a class keeps its own title, though the invented rows were in the field meanwhile" {
  set_time_limit(120s)
  tab = open_tab("/")
  paste_roster(tab, only_bob_spare)
  tab.type(title_field, "Our year")
  use_roster(tab)
  for button in ["Roster", fill] { tab.click(button) }
  paste_roster(tab, "{only_bob_spare}\nGus")
  use_roster(tab)
  expect billing(tab) == ("Our year", false)
}
