// Names that look the same are the same, however they were typed.
import ./roster
import ./ties

test "a doubled space, a no-break space or a curly apostrophe doesn't lose a tie" {
  boat = each("Women's  VIII", "Women's\u{a0}VIII", "Women’s VIII")
  people = roster.read("Name,Boat\nAnn,Women's VIII\nBob,{boat}").people
  expect ties.reason(people[0], people[1]) == "rowed together"
}

test "a volunteer who's listed twice isn't given her own letter to write" {
  expect roster.read("Name,Letters\nAnn Lee,3\nAnn\u{a0}Lee,") fails roster.Problem { line: 3, .. }
}
