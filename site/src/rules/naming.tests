// Two people are tied only by a group that both have named, or by the college's boat club or choir.
import unicode
import ./people { Kind, Pursuit, Year }
import ./roster
import ./samples { no_tie }
import ./ties

const headings: List<(Kind, List<Text>)> = [
  (:staircase, ["Staircase", "Staircases"]),
  (:house, ["House", "Hall", "Dorm"]),
  (:boat, ["Boat", "Boats", "Crew"]),
  (:choir, ["Choir", "Choirs"]),
  (:team, ["Team", "Teams", "Sport", "Sports"]),
  (:society, ["Society", "Societies", "Club", "Clubs"]),
  (:subject, ["Subject", "Course", "Major"]),
]

table Entry | text: Str {
  yes       | "yes"
  shouted   | "TRUE"
  tick      | "✓"
  dated     | "Yes (1-3)"
  years     | "(2)"
  y         | "y"
  x         | "X (2)"
  one       | "1"
  no        | "no (2)"
  named     | "Oak"
}

// The group that an entry stands for, if any.
table group(kind: Kind, entry: Entry) -> Str? {
  _                    | :no              => none
  _                    | :named           => "Oak"
  :boat or :choir      | _                => "the college's own"
  :staircase or :house | :y or :x or :one => entry.text
  _                    | _                => none
}

fn cell(entries: [Entry]) -> Text { entries.map(entry => entry.text).join("; ") }

test "under any heading, there's one tie for each group that both are known to be in" (
  ours: [Entry; 2],
  theirs: [Entry; 2],
) {
  for (kind, spellings) in headings {
    shared = Set.of(
      ours
        .filter_map(entry => group(kind, entry))
        .filter(name => theirs.any(entry => group(kind, entry) == name))
    )
    for heading in spellings {
      found = roster.read("Name,{heading}\nAnn,{cell(ours)}\nBob,{cell(theirs)}")
      expect ties.between(found.people[0], found.people[1]).size == shared.size
      is_vague = (ours[..] + theirs[..]).any(entry => entry != :no and group(kind, entry) is none)
      expect found.vague_columns.join("|") == if is_vague { heading } else { "" }
    }
  }
}

test "only the columns that have such an entry are reported, and a repeated heading only once" {
  found = roster.read("Name,Club,Society,Sport,Sport,Married\nAnn,Chess,yes,x,x,yes\nBob,--")
  expect found.vague_columns == ["Society", "Sport"]
}

// What's read from Ann's one cell, and the headings that the summary warns about.
fn reading(kind: Kind, entry: Str) -> (List<Pursuit>, List<Text>) {
  found = roster.read("Name\t{kind.heading}\nAnn\t{entry}")
  (found.people[0].pursuits, found.vague_columns)
}

table Dash | text: Str {
  hyphen   | "-"
  long     | "–"
  spaced   | " - "
}

data Span { first: Year, last: Year, dash: Dash }
type Spans = List<Span> where 1 <= it.size <= 3

fn Span.text(self) -> Text {
  if @last <= @first { "{@first}" } else { "{@first}{@dash.text}{@last}" }
}

test "years alone mean the same with or without brackets, apart from a digit that's a name" (
  spans: Spans,
) {
  years = spans.map(span => span.text()).join(" & ")
  for kind in Kind.all {
    if years.size > 1 or kind is :team | :society | :subject {
      expect reading(kind, years) == reading(kind, "({years})")
    } else {
      name = if years == "1" and kind is :boat | :choir { "" } else { years }
      expect reading(kind, years) == ([Pursuit { kind, name }], [])
    }
  }
}

// From the arrows to the dingbats, where a spreadsheet's ticks, crosses, stars and boxes are.
type Symbol = Int where 0x2190 <= it <= 0x2426 or 0x2500 <= it <= 0x2775

test "no run of symbols names a group, but one beside a letter or a number does" (
  symbols: [Symbol; 2],
) {
  (one, other) = ("{Char(symbols[0])}", "{Char(symbols[1])}")
  for kind in [Kind.staircase, :house, :team, :society, :subject] {
    for marks in ["{one}{other}", "{one}\u{fe0f}", "*{other} +"] {
      expect reading(kind, marks) == reading(kind, "yes")
      expect reading(kind, "{marks} (2)") == reading(kind, "yes (2)")
    }

    for name in ["{one}B", "{one}Ω", "茶{other}", "{one}9", "Ⅳ{other}"] {
      expect reading(kind, name) == ([Pursuit { kind, name }], [])
    }
  }
}

test "a word for nothing counts as “no” under any heading, whatever its capitals" (
  is_capital: [Bool; 9],
) {
  for word in ["not known", "nil", "ditto", "no.", "#ref!", "✗", "☐"] {
    var typed = ""
    for char in word.chars {
      typed.push_char(if is_capital[typed.size] { unicode.upper_char(char) } else { char })
    }

    for kind in Kind.all {
      expect reading(kind, typed) == reading(kind, "no")
      expect reading(kind, "{typed} (2); Oak") == reading(kind, "Oak")
    }
  }
}

// Bob's reason if he and Ann have these cells, and whether the summary warns about the heading.
fn outcome(heading: Str, anns: Str, bobs: Str) -> (Text, Bool) {
  found = roster.read("Name\t{heading}\nAnn\t{anns}\nBob\t{bobs}")
  (ties.reason(found.people[0], found.people[1]), found.vague_columns.has(heading))
}

test outcome {
  "Sport", "1-3", "1-3"               => (no_tie, true)
  "Sport", "2", "2"                   => (no_tie, true)
  "Sport", "✔", "✔"                   => (no_tie, true)
  "Staircase", "1-3", "1-3"           => (no_tie, true)
  "Subject", "Not known", "Not known" => (no_tie, false)
  "Staircase", "ditto", "ditto"       => (no_tie, false)
  "Choir", "nil", "nil"               => (no_tie, false)
  "Choir", "✗", "✗"                   => (no_tie, false)
  "Choir", "1-2", "2-3"               => ("sang together in second year", false)
  "Staircase", "2", "2"               => ("same staircase", false)
  "Staircase", "12", "12"             => ("same staircase", false)
  "Boat", "2", "2"                    => ("rowed together", false)
  "Choir", "✔", "✔"                   => ("sang together", false)
  "Staircase", "03", "03"             => ("same staircase", false)
  "Staircase", "1, 3", "3"            => ("same staircase", false)
  "Team", "2 (1-2)", "2 (2)"          => ("2 together in second year", false)
  "Society", "1887", "1887"           => ("1887 together", false)
}
