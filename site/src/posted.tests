// Letters that are marked as posted, in the class with two staircases.
import test_tabs { BrowserTab, css }
import ./classes { two_staircases, two_staircases_cards }
import ./helpers { cards, decide, keep_pairs, open_class, paste_roster, pinned, unplaced, withdraw }

with test_tabs

fn open_with_cat_posted() -> BrowserTab {
  tab = open_class(two_staircases)
  tab.click("Posted to Cat")
  tab
}

fn posted(tab: BrowserTab) -> List<Text> {
  tab.texts(css(".writer .name, .kept .name")).filter(name => tab.is_checked("Posted to {name}"))
}

test "a mark moves nobody, is counted, and lasts through a reload" {
  tab = open_with_cat_posted()
  expect tab.count(css(".toast")) == 0
  tab.reload()
  expect cards(tab) == two_staircases_cards and posted(tab) == ["Cat"]
  expect tab.is_visible("1 of 6, and 1 of the 2 long-silent, have been posted a letter.")
  expect tab.texts(css(".sent")) == ["1 of 3 posted", "0 of 3 posted"]
}

test "a writer's page marks a posted name where it was, and doesn't ask them to begin with it" {
  tab = open_with_cat_posted()
  tab.click("Ann's page")
  expect tab.texts(css(".leaf h3")) == ["Cat", "Bob", "Dan"]
  expect tab.texts(css(".leaf li:has(.postmark) h3")) == ["Cat"] and tab.is_visible("posted")
  expect tab.texts(css(".greeting")) == ["Thank you for writing to 3 classmates."]
  tab.click("Copy")
  expect tab.copied() == """
    Dear Ann,

    Thank you for writing to 3 classmates.

    Cat (long-silent) (posted): same staircase
      1 Mill Lane
    Bob: same class, no closer tie on record
    Dan: same staircase

    """
}

test "of two long-silent names, a page asks for the one that isn't posted" {
  tab = open_class(two_staircases.replace("Dan,,", "Dan,,yes").replace("Fay,,", "Fay,,yes"))
  tab.click("Posted to Cat")
  tab.click("Ann's page")
  expect tab.texts(css(".leaf h3")) == ["Cat", "Dan", "Bob"]
  expect tab.has_text(css(".greeting"), "Please begin with the one we haven't heard from")
}

test "the class list and its download end with a Posted column" {
  tab = open_with_cat_posted()
  tab.click("Class")
  expect tab.texts(css("tbody tr > :last-child")) == ["", "", "yes", "", "", ""]
  tab.click("Download all")
  lines = tab.downloads()[0].text().lines().map(line => "{line}")
  expect lines[0].ends_with("Classmate,Contact,Writer,Reason,Posted")
  expect lines[3..5]
    == ["Cat,Long-silent,Ann,same staircase,yes", "Dan,In touch,Ann,same staircase,"]
}

test "marks leave pins alone, and Undo takes back one press at a time" {
  tab = open_with_cat_posted()
  decide(tab, "Fay", "Pin Bob")
  tab.click("Mark all posted for Bob")
  expect posted(tab) == ["Cat", "Ann", "Eve", "Fay"] and tab.is_disabled("Mark all posted for Bob")
  expect tab.is_visible("4 of 6, and 2 of the 2 long-silent, have been posted a letter.")
  tab.click("Posted to Fay")
  expect posted(tab) == ["Cat", "Ann", "Eve"] and pinned(tab) == ["Fay"]
  for _ in 0..2 { tab.click("Undo") }
  expect posted(tab) == ["Cat"] and cards(tab) == two_staircases_cards
}

test "a posted letter can't be pinned to another writer, or forbidden" {
  tab = open_with_cat_posted()
  tab.click(css("button.name", text: "Cat"))
  expect tab.is_visible("Ann has posted this letter.")
  tab.click(each("Pin Bob", "Forbid Ann"))
  expect tab.is_visible("Ann has already written to Cat.")
  tab.click("Done")
  expect cards(tab) == two_staircases_cards and tab.count(css(".pin, .apart")) == 0
}

test "a withdrawal passes on only the unposted, and a return leaves what another has posted" {
  tab = open_with_cat_posted()
  tab.click("Withdraw Ann")
  expect tab.texts(css("dialog .name")) == ["Bob", "Dan"]
  tab.click("Withdraw")
  tab.reload()
  expect cards(tab) == ["Bob: Ann Dan Eve Fay"] and unplaced(tab) == ["Bob"]
  expect tab.texts(css(".withdrawn .kept .name")) == ["Cat"] and tab.is_visible("1 already posted")
  expect tab.texts(css(".totals dd"))[0] == "5 of 6"

  tab.click("Posted to Dan")
  tab.click("Bring back Ann")
  expect cards(tab) == ["Ann: Bob Cat", "Bob: Ann Dan Eve Fay"] and posted(tab) == ["Cat", "Dan"]
}

test "a withdrawn writer's letter that's unmarked is passed on, and returns with them" {
  tab = open_with_cat_posted()
  withdraw(tab, "Ann")
  tab.click("Posted to Cat")
  expect cards(tab) == ["Bob: Ann Dan Eve Fay"] and unplaced(tab) == ["Bob", "Cat"]
  expect tab.is_visible("The letter to Cat is no longer marked as posted. Cat is now unplaced.")
  expect tab.texts(css(".unplaced .reason"))[1] == "Every writer has all the letters they offered."
  tab.click("One more letter for Bob")
  expect cards(tab) == ["Bob: Ann Cat Dan Eve Fay"]
  tab.click("Bring back Ann")
  expect cards(tab) == two_staircases_cards
}

test "a posted letter doesn't give way to a pin, where an unposted one would" {
  tab = open_class(two_staircases)
  decide(tab, "Eve", "Pin Ann")
  expect cards(tab) == ["Ann: Bob Dan Eve", "Bob: Ann Cat Fay"]
  tab.click("Undo")
  tab.click("Posted to Cat")
  decide(tab, "Eve", "Pin Ann")
  expect cards(tab) == ["Ann: Bob Cat Eve", "Bob: Ann Dan Fay"]
}

test "a writer who has posted their whole offer keeps those names, and takes no other" {
  tab = open_with_cat_posted()
  decide(tab, "Eve", "Pin Ann")
  tab.click("Mark all posted for Ann")
  decide(tab, "Eve", "Unpin Ann")
  tab.click("Share out afresh…")
  expect tab.is_visible("No names would move.")
  tab.click("Share out")
  decide(tab, "Fay", "Pin Ann")
  expect tab.is_visible("All of Ann's letters are pinned or posted. Raise the offer to make room.")
  expect tab.is_disabled("One letter fewer for Ann")
  expect cards(tab) == ["Ann: Bob Cat Eve", "Bob: Ann Dan Fay"]
}

fn open_with_two_posted_and_a_pin() -> BrowserTab {
  tab = open_with_cat_posted()
  tab.click("Posted to Dan")
  decide(tab, "Bob", "Pin Ann")
  tab
}

test "a roster can't give a writer fewer letters than they've posted" {
  tab = open_with_two_posted_and_a_pin()
  paste_roster(tab, two_staircases.replace("Ann,3", each("Ann,1", "Ann,")))
  expect tab.texts(css(".verdict p")) == ["Line 2: Ann has already posted 2 letters."]
  expect tab.count(css(".verdict button")) == 0
}

test "a roster that respells a posted name warns of it, and can be used" {
  tab = open_with_two_posted_and_a_pin()
  paste_roster(tab, two_staircases.replace("Cat", "Kat"))
  expect tab.texts(css(".verdict .danger"))
    == ["Missing from this roster: Cat.", "Posted letters that would be forgotten: Cat."]
  tab.click(keep_pairs)
  expect posted(tab) == ["Dan"]
}

test "a roster keeps posted letters ahead of a pin" {
  tab = open_with_two_posted_and_a_pin()
  paste_roster(tab, two_staircases.replace("Cat", "Kat"))
  tab.click("Discard edits")
  paste_roster(tab, two_staircases.replace("Ann,3", "Ann,2"))
  expect tab.texts(css(".verdict .danger"))
    == ["Ann's offer would go from 3 to 2.", "Bob's pin would be lost."]
  tab.click(each(keep_pairs, "Use it, and share out afresh"))
  expect cards(tab) == ["Ann: Cat Dan", "Bob: Ann Eve Fay"]
  expect posted(tab) == ["Cat", "Dan"] and unplaced(tab) == ["Bob"]
}

test "a mark in a tab that missed another's change is neither saved nor shown" {
  tab = open_class(two_staircases)
  saved = tab.stored(:local, "reunion")
  tab.click("Posted to Cat")
  tab.store(:local, "reunion", saved, is_heard: false)
  tab.click("Posted to Dan")
  expect posted(tab) == [] and tab.stored(:local, "reunion") == saved
}
