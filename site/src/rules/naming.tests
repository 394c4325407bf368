// Two people are tied only by a group that both have named, or by the college's boat club or choir.
import ./people { Kind }
import ./roster
import ./ties

const headings: List<(Kind, List<Text>)> = [
  (:staircase, ["Staircase", "Staircases"]),
  (:house, ["House", "Hall", "Dorm"]),
  (:boat, ["Boat", "Boats", "Crew"]),
  (:choir, ["Choir", "Choirs"]),
  (:team, ["Team", "Teams", "Sport", "Sports"]),
  (:society, ["Society", "Societies", "Club", "Clubs"]),
  (:subject, ["Subject", "Course", "Major"]),
]

table Entry | text: Str {
  yes       | "yes"
  shouted   | "TRUE"
  tick      | "✓"
  dated     | "Yes (1-3)"
  years     | "(2)"
  y         | "y"
  x         | "X (2)"
  one       | "1"
  no        | "no (2)"
  named     | "Oak"
}

// The group that an entry stands for, if any.
table group(kind: Kind, entry: Entry) -> Str? {
  _                    | :no              => none
  _                    | :named           => "Oak"
  :boat or :choir      | _                => "the college's own"
  :staircase or :house | :y or :x or :one => entry.text
  _                    | _                => none
}

fn cell(entries: [Entry]) -> Text { entries.map(entry => entry.text).join("; ") }

test "under any heading, there's one tie for each group that both are known to be in" (
  ours: [Entry; 2],
  theirs: [Entry; 2],
) {
  for (kind, spellings) in headings {
    shared = Set.of(
      ours
        .filter_map(entry => group(kind, entry))
        .filter(name => theirs.any(entry => group(kind, entry) == name))
    )
    for heading in spellings {
      found = roster.read("Name,{heading}\nAnn,{cell(ours)}\nBob,{cell(theirs)}")
      expect ties.between(found.people[0], found.people[1]).size == shared.size
      is_vague = (ours[..] + theirs[..]).any(entry => entry != :no and group(kind, entry) is none)
      expect found.vague_columns.join("|") == if is_vague { heading } else { "" }
    }
  }
}

test "only the columns that have such an entry are reported, and a repeated heading only once" {
  found = roster.read("Name,Club,Society,Sport,Sport,Married\nAnn,Chess,yes,x,x,yes\nBob,--")
  expect found.vague_columns == ["Society", "Sport"]
}
