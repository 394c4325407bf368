// What the page tests do to a tab, and read from it.
import json
import test_tabs { BrowserTab, css, open_blank_tab, open_tab }
import ./classes { small_roster }
import ./reunion { Reunion }
import ./rules/ledger { Ledger }
import ./rules/people { Person }
import ./rules/plan { Plan }
import ./rules/roster

pub const rows_field = "Rows of the roster"
pub const title_field = "Title on the writers' pages"
pub const keep_pairs = "Use it, and keep the present pairs"
pub const successor_field = "Who takes over"

// Opens the page in a browser that has this JSON as its saved class.
pub fn open_save(save: Str) -> BrowserTab {
  tab = open_blank_tab()
  tab.store(:local, "reunion", save)
  tab.visit("/")
  tab
}

// Opens a save in which these people are shared out, under a title that nobody typed.
pub fn open_people(people: [Person], title: Str = "Small College") -> BrowserTab {
  open_save(json.encode(Reunion { title, plan: Plan(Ledger(people)) }))
}

pub fn open_class(text: Str, title: Str = "Small College") -> BrowserTab {
  open_people(roster.read(text).people, title)
}

pub fn open_small_class() -> BrowserTab { open_class(small_roster) }

// Makes a first visit, and uses this roster in place of the invented class.
pub fn start_with(text: Str) -> BrowserTab {
  tab = open_tab("/")
  tab.click("Paste in your own roster")
  paste_roster(tab, text)
  tab.click("Use this roster")
  tab
}

// Goes to Roster and pastes over its rows, without using them.
pub fn paste_roster(tab: BrowserTab, text: Str) {
  tab.click("Roster")
  tab.type(rows_field, "")
  tab.paste(rows_field, text)
}

pub fn correct_roster(tab: BrowserTab, text: Str) {
  paste_roster(tab, text)
  tab.click(keep_pairs)
}

// Roster has to be showing.
pub fn open_file(tab: BrowserTab, bytes: [u8]) {
  tab.add_file("class.csv", "text/csv", bytes)
  tab.drop_files(css(".fields"), ["class.csv"])
}

pub fn withdraw(tab: BrowserTab, name: Str) {
  tab.click("Withdraw {name}")
  tab.click("Withdraw")
}

// Presses one button in a classmate's dialog.
pub fn decide(tab: BrowserTab, classmate: Str, button: Str) {
  tab.click(css("button.name", text: classmate))
  tab.click(button)
  tab.click("Done")
}

// This ends on the desk.
pub fn hand_out_every_page(tab: BrowserTab) {
  for button in ["Pages", "Every page", "Mark as handed out", "Desk"] { tab.click(button) }
}

// The desk's cards, as in "Ann: Bob Dan".
pub fn cards(tab: BrowserTab) -> List<Text> {
  writers = tab.texts(css(".writer h3"))
  List.filled_by(writers.size, i => {
    "{writers[i]}: {tab.texts(css(".writer:nth-child({i + 1}) .name")).join(" ")}"
  })
}

// A name and its reason on a writer's card, as a target to drag.
pub fn row(name: Str) -> Text { css(".writer .entry", showing: name) }

// These three are in the order that the desk shows them.
pub fn reasons(tab: BrowserTab) -> List<Text> { tab.texts(css(".writer .reason")) }

pub fn pinned(tab: BrowserTab) -> List<Text> { tab.texts(css(".line:has(.pin) .name")) }

pub fn unplaced(tab: BrowserTab) -> List<Text> { tab.texts(css(".unplaced .name")) }
