// Which name a full writer gives up, on the desk or in a corrected roster.
import test_tabs { css, open_tab }
import ./classes { five }
import ./helpers { cards, correct_roster, decide, open_class, reasons, unplaced, withdraw }

with test_tabs

// Ann writes to Bob, Cat and Dan, and Bob writes to Ann.
const four = """
  Name,Letters,Silent,Staircase
  Ann,3,,A (1-3)
  Bob,1,,A (1-3)
  Cat,,,A (1)
  Dan,,yes,A (1)
  """

test "pinning a long-silent classmate costs a volunteer their letter, and moves nobody else" {
  set_time_limit(120s)
  tab = open_tab("/")
  for name in ["Tunde Adeyemi", "Harriet Bell", "Raymond Chan"] { withdraw(tab, name) }
  decide(tab, "Colin Bagshaw", "Pin Carys Edwards")
  expect ["Marta Kaminska", "Adaeze Okafor"].any(name => {
    tab.is_visible("Colin Bagshaw is pinned to Carys Edwards. {name} is now unplaced.")
  })

  expect tab.texts(css(".unplaced .line:has(.seal) .name"))
    == ["Catriona Rourke", "Howard Slade", "Janet Winslow"]
}

test "a lowered offer leaves out a volunteer first, and the long-silent last" {
  tab = open_class(four)
  expect cards(tab) == ["Ann: Bob Cat Dan", "Bob: Ann"]
  tab.click("One letter fewer for Ann")
  expect cards(tab) == ["Ann: Cat Dan", "Bob: Ann"] and unplaced(tab) == ["Bob"]
  tab.click("One letter fewer for Ann")
  expect cards(tab) == ["Ann: Dan", "Bob: Ann"] and unplaced(tab) == ["Bob", "Cat"]
}

test "an offer that's lowered in the roster leaves out a volunteer first too" {
  tab = open_class(four)
  correct_roster(tab, four.replace("Ann,3", "Ann,2"))
  expect cards(tab) == ["Ann: Cat Dan", "Bob: Ann"] and unplaced(tab) == ["Bob"]
}

test "a pinned volunteer doesn't give way" {
  tab = open_class(four)
  decide(tab, "Bob", "Pin Ann")
  tab.click("One letter fewer for Ann")
  expect cards(tab) == ["Ann: Bob Dan", "Bob: Ann"] and unplaced(tab) == ["Cat"]
}

test "pinning the unplaced pushes out whoever needs a letter least" {
  tab = open_class(four)
  correct_roster(tab, "{four}\nEve,,yes,\nFay,,,")
  expect unplaced(tab) == ["Eve", "Fay"]
  decide(tab, "Eve", "Pin Ann")
  expect unplaced(tab) == ["Bob", "Fay"]
  decide(tab, "Fay", "Pin Ann")
  expect cards(tab) == ["Ann: Dan Eve Fay", "Bob: Ann"] and unplaced(tab) == ["Bob", "Cat"]
}

test "a long-silent name still gives way if another writer takes it" {
  tab = open_class(
    "Name,Letters,Silent,Staircase\nAnn,2,,A\nBob,2,,B\nCat,,,A\nDan,,yes,A\nEve,,,B\nFay,,yes,B"
  )
  expect cards(tab) == ["Ann: Cat Dan", "Bob: Eve Fay"]
  decide(tab, "Fay", "Pin Ann")
  expect cards(tab) == ["Ann: Cat Fay", "Bob: Dan Eve"]
}

test "nobody loses a letter where an equal could have gone to a writer with room" {
  text = "Name,Letters,Staircase\nAnn,3,A\nBob,5,B\nCat,,A (1)\nDan,,A (1-3)"
  tab = open_class(text)
  decide(tab, "Bob", "Pin Ann")
  decide(tab, "Cat", "Forbid Bob")
  if each(true, false) {
    tab.click("One letter fewer for Ann")
  } else {
    correct_roster(tab, text.replace("Ann,3", "Ann,2"))
  }

  expect cards(tab) == ["Ann: Bob Cat", "Bob: Ann Dan"]
}

test "a pin passes on a name who knew the writer that the pinned classmate has left" {
  set_time_limit(120s)
  tab = open_tab("/")
  decide(tab, "Rupert Ashby", "Pin Gareth Howells")
  expect tab.is_visible(
    "Rupert Ashby is pinned to Gareth Howells. Fiona Aldous goes to Desmond Wilde."
  )
}

test "a pin passes on a name who can take the letter that it frees" {
  tab = open_class(five)
  expect cards(tab) == ["Ann: Bob Cat Dan", "Bob: Ann Eve"]
  decide(tab, "Eve", "Pin Ann")
  expect cards(tab) == ["Ann: Bob Dan Eve", "Bob: Ann Cat"] and unplaced(tab) == []
  expect reasons(tab).last() == "read Art together"
}

test "a lowered offer gives up a close tie to spare someone a stranger" {
  tab = open_class(five)
  decide(tab, "Bob", "Pin Ann")
  tab.click("One more letter for Bob")
  tab.click("One letter fewer for Ann")
  expect cards(tab) == ["Ann: Bob Dan", "Bob: Ann Cat Eve"]
}

test "a needier name moves if the other has nowhere to go" {
  tab = open_class("Name,Letters,Silent,Staircase\nAnn,2,,A\nBob,1,,B\nCat,,,A\nDan,,yes,A")
  expect cards(tab) == ["Ann: Cat Dan", "Bob: Ann"] and unplaced(tab) == ["Bob"]
  decide(tab, "Cat", "Forbid Bob")
  tab.click("One more letter for Bob")
  tab.click("One letter fewer for Ann")
  expect cards(tab) == ["Ann: Cat", "Bob: Ann Dan"] and unplaced(tab) == ["Bob"]
}

test "a volunteer gives way, so that the letter which a pin frees goes to someone unplaced" {
  text = "Name,Letters,Silent,Staircase\nAnn,2,,A\nBob,1,,B\nCat,,yes,A\nDan,,yes,B"
  tab = open_class(text)
  correct_roster(tab, "{text}\nEve,,,B")
  expect cards(tab) == ["Ann: Bob Cat", "Bob: Dan"] and unplaced(tab) == ["Ann", "Eve"]
  decide(tab, "Dan", "Pin Ann")
  expect cards(tab) == ["Ann: Cat Dan", "Bob: Eve"] and unplaced(tab) == ["Ann", "Bob"]
}
