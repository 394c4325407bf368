// A class that's small enough to share out by hand, for the page tests.
//
//     Ann (5 letters): Bob, Cat, Dan, Gus (long-silent)
//     Bob (3 letters): Ann, Eve, Hal (long-silent)
//     Cat (3 letters): Fay (long-silent), Ivy (a stranger to all)
import json
import test_tabs { BrowserTab, css, open_blank_tab }
import ./reunion { Reunion }
import ./rules/ledger { Ledger }
import ./rules/plan { Plan }
import ./rules/roster

pub const small_roster = """
  Name,Letters,Silent,Staircase,Boat,Choir,Subject,Address
  Ann,5,,A (1-2),,Chapel (1),Law
  Bob,3,,B (1),First VIII (1-2),Chapel (1)
  Cat,3,,C (3),,,Law
  Dan,,,A (1-2); C (3)
  Eve,,,,First VIII (2-3)
  Fay,,yes,C (3)
  Gus,,yes,A (2-3),,,Law,1 Mill Lane
  Hal,,yes,B (1)
  Ivy,,,A (3)
  """

// Ann writes to Bob, Cat and Dan, and Bob writes to Ann and Eve.
pub const five = """
  Name,Letters,Staircase,Subject
  Ann,3,A (1-3),Law; Art
  Bob,2,B,Art
  Cat,,A (1-3),Art
  Dan,,,Law
  Eve,,B,
  """

// Ann writes to Bob, Cat and Dan, and Bob writes to Ann, Eve and Fay.
pub const six = """
  Name,Letters,Silent,Staircase,Address
  Ann,3,,A,
  Bob,4,,B,
  Cat,,yes,A,1 Mill Lane
  Dan,,,A,
  Eve,,yes,B,
  Fay,,,B,
  """

// Ann writes to Dan, Eve and Fay, Bob to Ann and Cat, and Cat to Bob. Only Bob has room for more.
pub const only_bob_spare = """
  Name,Letters,Silent,Staircase,Choir,Subject
  Ann,3,,A (1-3),,Law
  Bob,6,,B,Chapel,Law
  Cat,1,,C,Chapel,Art
  Dan,,yes,A (1-3),,Law
  Eve,,,A (1-3),,Art
  Fay,,,A (1-3),,Art
  """

pub fn open_small_class() -> BrowserTab { open_class(small_roster) }

pub fn open_class(text: Str) -> BrowserTab {
  plan = Plan(Ledger(roster.read(text).people))
  tab = open_blank_tab()
  tab.store(:local, "reunion", json.encode(Reunion { title: "Small College", plan }))
  tab.visit("/")
  tab
}

// The desk's cards, as in "Ann: Bob Dan".
pub fn cards(tab: BrowserTab) -> List<Text> {
  writers = tab.texts(css(".writer h3"))
  List.filled_by(writers.size, i => {
    "{writers[i]}: {tab.texts(css(".writer:nth-child({i + 1}) .name")).join(" ")}"
  })
}

pub const at_first: List<Text> = ["Ann: Bob Cat Dan Gus", "Bob: Ann Eve Hal", "Cat: Fay Ivy"]

pub fn withdraw(tab: BrowserTab, name: Str) {
  tab.click("Withdraw {name}")
  tab.click("Withdraw")
}

pub fn paste_roster(tab: BrowserTab, text: Str) {
  tab.click("Roster")
  tab.type("Rows of the roster", "")
  tab.paste("Rows of the roster", text)
}

// Presses one button in a classmate's dialog.
pub fn decide(tab: BrowserTab, classmate: Str, button: Str) {
  tab.click(css("button.name", text: classmate))
  tab.click(button)
  tab.click("Done")
}
