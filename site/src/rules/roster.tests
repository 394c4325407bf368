import ./people { Pursuit, Year }

test "rows from a spreadsheet are read by their headings, in any order" {
  text = "\u{feff}Club|NAME|Gender|Letters|Silent|Society\r\nChess (1)| Ann  Lee |F|4|no|chess (3)\r\n|||\r\n|Bob|M||Y"
  roster = read(text.replace("|", each("\t", ",", ";")))
  chess = Pursuit { kind: :society, name: "Chess", years: [1, 3] }
  expect roster.people == [
    Person { name: "Ann Lee", offer: 4, pursuits: [chess] },
    Person { name: "Bob", is_silent: true },
  ]
  expect roster.ignored_columns == ["Gender"]
}

fn complaint(text: Str) -> Text {
  _ = read(text) catch e { return "{e.line}: {e.message}" }
  "none"
}

expect complaint(" \n") == "1: Paste a roster here, with its headings."
expect complaint("Ann,4") == "1: The first row needs a heading called Name."
expect complaint("Name,Letters,Offer\nAnn") == "1: The column “Offer” repeats an earlier one."
expect complaint("Name") == "1: There's nobody under the headings."
expect complaint("Name,Letters\n\nAnn\n,3") == "4: This row has no name."
expect complaint("Name\nAnn\nANN").starts_with("3: ANN is listed twice.")

expect complaint("Name,Letters\nAnn,{each("-1", "2.5", "yes", "1001")}")
  .starts_with("2: Letters should")

expect complaint("Name,Silent\nAnn,1990") == "2: Silent should be yes or no, not “1990”."
expect complaint("Name,Silent\nAnn,ditto") == "2: Silent should be yes or no, not “ditto”."
expect complaint("Name,Boat\nAnn,A (1985)").starts_with("2: The brackets in “A (1985)”")
expect complaint("Name,Boat\nLee, Ann,A").starts_with("2: There are more cells")
expect complaint("Name\n\"Ann\nBob").starts_with("2: This can't be read")

expect read("Name,Letters\nAnn,\t2\nBob\t\t").people
  == [Person { name: "Ann", offer: 2 }, Person { name: "Bob" }]

expect complaint("\t\nName\nAnn\nGus\t\tyes").starts_with("4: This row has tabs, but")
expect complaint("Name,Letters\n\"Gus\"\t\"4\"").starts_with("2: This row has tabs, but")
expect complaint("Name,\tLetters\nGus\t4").starts_with("2: A cell has a tab inside it.")

const grid: List<List<Text>> = [
  ["Full name", "Society", "Other notes", "Address"],
  ["Ann Lee", "Film Club", "Moved away", "Mill Lane"],
  ["Bob Roy", "Bell Ringers", "Ask Ann", "The Elms"],
]

// The grid as a roster, with one of its cells typed differently.
fn grid_with(separator: Str, row: Size, column: Size, cell: Str) -> Text {
  var rows = copy grid
  rows[row][column] = cell
  rows.map(cells => cells.join(separator)).join("\n")
}

test "a tab inside any cell is refused at its line, whatever separates the columns" {
  (separator, row, column) = (each(",", ";", "|", "\t"), each(0..3), each(0..4))
  cell = "{grid[row][column]}{each("\t", " \t\t")}B"
  quoted = complaint(grid_with(separator, row, column, "\"{cell}\""))
  expect quoted.starts_with("{row + 1}: ")
  expect quoted.contains("but the headings don't") == (separator != "\t" and row > 0)

  // Without quotes, a tab is what parts the columns if it comes straight after the Name heading.
  if separator != "\t" and (row, column) != (0, 0) {
    expect complaint(grid_with(separator, row, column, cell)).starts_with("{row + 1}: ")
  }
}

test "tabs around any cell of a classmate's row are ignored" {
  (separator, row, column) = (each(",", ";", "|"), each(1..3), each(0..4))
  cell = grid[row][column]
  for padded in ["\t{cell}", "{cell}\t\t", " \t\"{cell}\"\t", "\"\t{cell}\t\""] {
    expect read(grid_with(separator, row, column, padded))
      == read(grid_with(separator, row, column, cell))
  }
}

test "a class can have a thousand people, and no more" {
  text = write(List.filled_by(1000, i => Person { name: "P{i}" }))
  expect read(text).people.size == 1000
  expect complaint("{text}One more") == "1002: A class can have up to 1,000 people."
}

const scraps: List<Text> = [
  "B", "b", " (1)", "(2-3)", "(1, 3)", ";", ",", "\"", "yes", "no", "é", " ", ")",
]

type Scrap = Int where 0 <= it < 13

test "whatever is read is the same after being written out" (rows: List<[List<Scrap>; 4]>) {
  lines = rows.map(row => row.map(cell => cell.map(i => scraps[i]).join("")).join("\t"))
  roster = read("Name\tChoir\tStaircase\tAddress\n{lines.join("\n")}") catch _ { return }
  expect read(write(roster.people)).people == roster.people
}

const list_headings: List<Text> = [
  "Staircase", "Staircases", "House", "Hall", "Dorm", "Boat", "Boats", "Crew", "Choir", "Choirs",
  "Team", "Teams", "Sport", "Sports", "Society", "Societies", "Club", "Clubs",
]

table Brackets | text: Str     | years: [Year] {
  absent       | ""            | []
  single       | "(2)"         | [2]
  span         | " (1-3)"      | [1, 2, 3]
  listed       | " (2, 4)"     | [2, 4]
  mixed        | " (1,3-4, 7)" | [1, 3, 4, 7]
}

table Gap   | text: Str {
  semicolon | "; "
  comma     | ", "
  tight     | ","
  loose     | " , "
  doubled   | ",,"
}

data Entry { brackets: Brackets, gap: Gap }
type Entries = List<Entry> where it.size <= 6

test "a list is read as its entries, whether commas or semicolons part them" (
  entries: Entries,
  ends_in_gap: Bool,
) {
  var cell = "", expected = List<(Text, List<Year>)>()
  for i, entry in entries {
    cell.add("Group {i}{entry.brackets.text}")
    if i + 1 < entries.size or ends_in_gap { cell.add(entry.gap.text) }
    expected.push(("Group {i}", entry.brackets.years))
  }

  for heading in list_headings {
    for text in ["Name\t{heading}\nAnn\t{cell}", "Name,{heading}\nAnn,\"{cell}\""] {
      expect read(text).people[0].pursuits.map(it => (it.name, it.years)) == expected
    }
  }
}

test "a name, a subject and an address keep their commas" {
  heading = each("Subject", "Course", "Major")
  roster =
    read("Name\t{heading}\tAddress\nLee, Ann\tLaw, French (1, 2), Art; Music\t1 Mill Lane, Ely")
  ann = roster.people[0]
  expect (ann.name, ann.address) == ("Lee, Ann", "1 Mill Lane, Ely")
  expect cells.write_pursuits(ann.pursuits) == "Law, French (1-2); Art; Music"
}

test "two ditto marks don't swallow the classmates between them" {
  text = "Name|Staircase\nAnn|A\nBob|\"\nCat|B\nDan|\"\nEve|B"
  expect complaint(text.replace("|", each("\t", ","))).starts_with("3: A quote mark")
}

test "an address in a CSV file may still have commas and line breaks" {
  address = each("Mill Lane,\nEly, Cambs,", "\nMill Lane, Ely\n", ",Ely,")
  expect read("Name,Address\nAnn,\"{address}\"\nBob").people.map(it => it.address)
    == [address.trim(), ""]
}

// What a spreadsheet puts on the clipboard for a cell. It only adds quotes for a line break.
table Cell  | pasted: Str           | address: Str {
  blank     | ""                    | ""
  plain     | "Ely"                 | "Ely"
  ditto     | "\""                  | "\""
  unclosed  | "\"The Elms"          | "\"The Elms"
  unopened  | "The Elms\""          | "The Elms\""
  two_lines | "\"Mill Lane,\nEly\"" | "Mill Lane,\nEly"
}

test "a paste is refused for a stray quote, or has everyone with their own address" (
  rows: [(Cell, Cell); 4],
) {
  var text = "Name\tNotes\tAddress", expected = List<Person>()
  for i, (notes, address) in rows {
    text.add("\nP{i}\t{notes.pasted}\t{address.pasted}")
    expected.push(Person { name: "P{i}", address: address.address })
  }

  roster = read(text) catch _ {
    expect rows.any(row => [row.0, row.1].any(cell => cell is :ditto | :unclosed))
    return
  }

  expect roster.people == expected
}

test "a paste is split at its tabs, whatever its other headings are" {
  heading = each("", "Notes (phone, email, spouse)", "\"Alumni\nnumber\"")
  expect read("{heading}\tName\n1\tAnn").people == [Person { name: "Ann" }]
}

test "a column with no heading is reported, unless it's empty" {
  expect read("Name\tClub\t\t\nAnn\tChess\tDrama\t").ignored_columns == ["column 3 (no heading)"]
}

table Heading | text: Str {
  missing     | ""
  word        | "Phone"
  with_commas | "Notes (phone, email, spouse, job, town)"
  with_others | "Gifts; 2019; 2020; 2021 | 2022 | 2023"
  wrapped     | "Alumni\nnumber"
}

test "every column is either used or reported, whatever separates them" (others: [Heading; 2]) {
  separator = each("\t", ",", ";", "|")
  (count, name_at) = each((1, 0), (1, 1), (2, 0), (2, 1), (2, 2))
  var headings: List<Text> = others[..count].map(it => "{it.text}")
  headings.insert(name_at, "Name")
  header =
    headings.map(it => if it.contains(separator) or it.has('\n') { "\"{it}\"" } else { "{it}" })
  row = headings.map(it => if it == "Name" { "Ann" } else { "7" })
  roster = read("{header.join(separator)}\n{row.join(separator)}")
  expect roster.people == [Person { name: "Ann" }]
  expect roster.ignored_columns.size == count
}
