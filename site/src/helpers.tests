// What the page tests do to a tab, and read from it.
import json
import test_tabs { BrowserTab, css, open_blank_tab }
import ./classes { small_roster }
import ./reunion { Reunion }
import ./rules/ledger { Ledger }
import ./rules/plan { Plan }
import ./rules/roster

pub fn open_small_class() -> BrowserTab { open_class(small_roster) }

pub fn open_class(text: Str) -> BrowserTab {
  plan = Plan(Ledger(roster.read(text).people))
  tab = open_blank_tab()
  tab.store(:local, "reunion", json.encode(Reunion { title: "Small College", plan }))
  tab.visit("/")
  tab
}

// The desk's cards, as in "Ann: Bob Dan".
pub fn cards(tab: BrowserTab) -> List<Text> {
  writers = tab.texts(css(".writer h3"))
  List.filled_by(writers.size, i => {
    "{writers[i]}: {tab.texts(css(".writer:nth-child({i + 1}) .name")).join(" ")}"
  })
}

pub fn withdraw(tab: BrowserTab, name: Str) {
  tab.click("Withdraw {name}")
  tab.click("Withdraw")
}

pub fn paste_roster(tab: BrowserTab, text: Str) {
  tab.click("Roster")
  tab.type("Rows of the roster", "")
  tab.paste("Rows of the roster", text)
}

// Presses one button in a classmate's dialog.
pub fn decide(tab: BrowserTab, classmate: Str, button: Str) {
  tab.click(css("button.name", text: classmate))
  tab.click(button)
  tab.click("Done")
}
