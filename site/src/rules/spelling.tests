// Names that look the same are the same, however they were typed.
import ./ledger { Ledger }
import ./people { Person }
import ./revision
import ./roster
import ./ties

test "a doubled space, a no-break space or a curly apostrophe doesn't lose a tie" {
  boat = each("Women's  VIII", "Women's\u{a0}VIII", "Women’s VIII")
  people = roster.read("Name,Boat\nAnn,Women's VIII\nBob,{boat}").people
  expect ties.reason(people[0], people[1]) == "rowed together"
}

test "a volunteer who's listed twice isn't given her own letter to write" {
  expect roster.read("Name,Letters\nAnn Lee,3\nAnn\u{a0}Lee,") fails roster.Problem { line: 3, .. }
}

table Space | text: Str {
  single    | " "
  doubled   | "  "
  no_break  | "\u{a0}"
  mixed     | " \u{2009}"
  wrapped   | "\n"
}

data Typing { space: Space, is_curly: Bool, is_decomposed: Bool, is_lower: Bool }

fn Typing.name(self) -> Text {
  accent = if @is_decomposed { "e\u{308}" } else { "ë" }
  name = "Zo{accent}{@space.text}O{if @is_curly { "’" } else { "'" }}Dowd"
  if @is_lower { name.lower_ascii() } else { name }
}

test "any two typings of a group's name make one tie" (one: Typing, other: Typing) {
  heading = each("Staircase", "Society", "Subject")
  text = "Name,{heading}\nAnn,\"{one.name()}; {other.name()}\"\nBob,\"{one.name()}\"\nCat,\"{other.name()}\""
  people = roster.read(text).people
  expect people[0].pursuits.size == 1 and ties.between(people[1], people[2]).size == 1
}

test "any two typings of a person's name are one person" (one: Typing, other: Typing) {
  expect roster.read("Name\n\"{one.name()}\"\n\"{other.name()}\"") fails _

  // A saved class may have the name just as it was typed.
  var saved = Ledger([Person { name: "Ann", offer: 1 }, Person { name: one.name() }])
  saved.forbid(0, 1)
  people = roster.read("Name,Letters\nAnn,1\n\"{other.name()}\"").people
  expect revision.plan_for(saved, people, keeps_pairs: true).ledger.is_forbidden(0, 1)
}
