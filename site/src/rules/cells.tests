fn tidied(kind: Kind, cell: Str) -> Text? { write_pursuits(try read_pursuits(kind, cell)) }

expect tidied(:staircase, " B(1), D ( 2–3 ) ;E (3, 1, 1)") == "B (1); D (2-3); E (1 & 3)"

expect tidied(:subject, "Philosophy, Politics and Economics")
  == "Philosophy, Politics and Economics"

expect tidied(:choir, each("No", "n", "-", "N/A", "?", "FALSE", " ; ")) == ""
expect tidied(:choir, each("Yes (2)", "x (2)", "(2)")) == "yes (2)"
expect tidied(each(Kind.staircase, Kind.house), "N; X; 1; -") == "N; X; 1"

expect tidied(:boat, each("A (1985)", "A (0)", "A (3-1)", "A (cox)", "A ()", "A (1", "A (1) B"))
  is none

const marks: List<Text> = ["", "-", "–", "—", "?", ".", "…", "_", "/", "\"", "”", " "]

type Mark = Int where 0 <= it < 12

test "no run of dashes, queries, dots or ditto marks names a group" (kind: Kind, run: [Mark; 3]) {
  cell = run.map(i => marks[i]).join("")
  expect tidied(kind, cell) == "" and tidied(kind, "{cell}; Chapel") == "Chapel"
  expect read_pursuits(kind, "Chapel{cell}")?.size == 1
}

expect tidied(:team, each("#N/A", "NA", "n.a.", "NULL", "tbc")) == ""
expect tidied(:choir, "✔") == "✔"
