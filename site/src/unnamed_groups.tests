// Entries that name no group, such as “yes”, years alone or a word for nothing.
import test_tabs { BrowserTab, css }
import ./helpers { cards, keep_pairs, open_class, open_people, paste_roster, reasons, start_with }
import ./rules/people { Person, Pursuit }
import ./rules/samples { no_tie }

with test_tabs

fn warnings(tab: BrowserTab) -> List<Text> { tab.texts(css(".verdict .warning")) }

fn warning_under(headings: Str) -> Text {
  "Under {headings}, an entry such as “yes”, or years alone, makes no tie. The group needs naming."
}

test "“yes” makes a tie only under Boat and Choir, and the summary names the other headings" {
  tab = open_class("Name\nZoë")
  paste_roster(tab, """
    Name,Letters,Staircase,Hall,Boat,Choir,Sport,Clubs,Subject
    Ann,7,yes,yes,yes,yes,yes,yes,yes
    Bob,,yes
    Cat,,,yes
    Dan,,,,yes
    Eve,,,,,yes
    Fay,,,,,,yes
    Gus,,,,,,,1
    Hal,,,,,,,,yes
    """)
  warned = warnings(tab)
  tab.click("Use this roster")
  expect cards(tab) == ["Ann: Bob Cat Dan Eve Fay Gus Hal"]
  expect reasons(tab) == [no_tie, no_tie, "rowed together", "sang together", no_tie, no_tie, no_tie]
  expect warned == [warning_under("Staircase, Hall, Sport, Clubs and Subject")]
}

test "a letter still names a staircase, and a team beside a “yes” still makes a tie" {
  tab = open_class("Name\nZoë")
  paste_roster(
    tab,
    "Name,Letters,Staircase,Team\nAnn,3,Y,yes (2); Hockey\nBob,,Y,\nCat,,,(2)\nDan,,,x; Hockey",
  )
  warned = warnings(tab)
  tab.click("Use this roster")
  expect reasons(tab) == ["same staircase", no_tie, "Hockey together"]
  expect warned == [warning_under("Team")]
}

test "years alone, a mark or a word for nothing isn't told to a writer as a tie" {
  set_time_limit(120s)
  tab = open_class("Name\nZoë")
  paste_roster(tab, """
    Name,Letters,Sport,Staircase,Subject,Choir
    Ann,9,1-3; 2; ✔,1-3; ditto,Not known,nil; ✗; 1-2
    Bob,,1-3
    Cat,,2
    Dan,,✔
    Eve,,,1-3
    Fay,,,ditto
    Gus,,,,Not known
    Hal,,,,,nil; ✗
    Ivy,,,,,2-3
    """)
  warned = warnings(tab)
  tab.click("Use this roster")
  expect reasons(tab)
    == [no_tie, no_tie, no_tie, no_tie, no_tie, no_tie, no_tie, "sang together in second year"]
  expect warned == [warning_under("Sport and Staircase")]
}

test "two people with nothing on record didn't share a staircase" {
  tab = start_with("Name\tLetters\tStaircase\nAnn\t3\t--; #N/A\nBob\t\t--\nCat\t\t#N/A")
  expect reasons(tab) == [no_tie, no_tie]
}

test "a saved class keeps its “same team” until its roster is next used" {
  pursuits: List<Pursuit> = [Pursuit { kind: :team, name: "" }]
  tab = open_people([Person { name: "Ann", offer: 1, pursuits }, Person { name: "Fay", pursuits }])
  expect cards(tab) == ["Ann: Fay"] and reasons(tab) == ["same team"]

  tab.click("Roster")
  expect warnings(tab) == [warning_under("Team")]
  tab.click(keep_pairs)
  expect cards(tab) == ["Ann: Fay"] and reasons(tab) == [no_tie]
  tab.click("Roster")
  expect warnings(tab) == []
}

test "a saved class keeps a tie that's now read as “no”, until its roster is next used" {
  pursuits: List<Pursuit> = [Pursuit { kind: :choir, name: "nil" }]
  tab = open_people([Person { name: "Ann", offer: 1, pursuits }, Person { name: "Fay", pursuits }])
  expect cards(tab) == ["Ann: Fay"] and reasons(tab) == ["sang together"]
  for button in ["Roster", keep_pairs] { tab.click(button) }
  expect cards(tab) == ["Ann: Fay"] and reasons(tab) == [no_tie]
}

test "the guide beside the roster says that a group needs naming" {
  tab = open_class("Name\nZoë")
  paste_roster(tab, "Name\nAnn")
  guide = tab.texts(css(".editor aside p")).join(" ")
  expect guide.contains("makes a tie only under Boat and Choir")
  expect guide.contains("A single letter or digit does name a staircase or a house.")
}
