// Reads a roster that's pasted from a spreadsheet, and writes one back out for editing.
import csv
import unicode
import ./cells
import ./entries
import ./people {
  Kind, Offer, Person, has_no_namesakes, last_year, max_class_size, name_key, names_each_group,
}

pub data Roster {
  people: List<Person>,
  // The line that each person was read from.
  lines: List<Size>,
  ignored_columns: List<Text>,
  // The headings under which some entry was left out, because it names no group.
  vague_columns: List<Text>,
}

pub data Problem { line: Size, message: Text }

type Column = name | letters | silent | address | pursuit(Kind) | ignored

// An unknown column makes no ties, or people would be paired for having the same title or gender.
fn column_for(heading: Str) -> Column {
  match name_key(heading) {
    "name" | "full name" => :name
    "letters" | "offer" => :letters
    "silent" | "long-silent" | "long silent" => :silent
    "address" => :address
    "staircase" | "staircases" => :pursuit(:staircase)
    "house" | "hall" | "dorm" => :pursuit(:house)
    "boat" | "boats" | "crew" => :pursuit(:boat)
    "choir" | "choirs" => :pursuit(:choir)
    "team" | "teams" | "sport" | "sports" => :pursuit(:team)
    "society" | "societies" | "club" | "clubs" => :pursuit(:society)
    "subject" | "course" | "major" => :pursuit(:subject)
    else => :ignored
  }
}

type Row { line: Size, cells: List<Text> }
  // A tab inside a cell means that several cells have been taken for one.
  claim every cell in @cells { not cell.has('\t') }

const separators: List<csv.Separator> = ['\t', ',', ';', '|']

// The separator is the one that parts Name from the other headings, which may have any of them.
fn separator_of(text: Str) -> csv.Separator {
  separators.first_where(separator => sets_name_apart(text, separator))
    else csv.guess_separator(text.trim().cut('\n').0)
}

fn sets_name_apart(text: Str, separator: csv.Separator) -> Bool {
  strict = made_strict(text, separator)
  var reader = csv.reader(strict, separator)
  while (reader.next() catch _ { false }) {
    if reader.row.all(cell => unicode.trim(cell).is_empty()) { continue }
    return reader.row.size > 1 and reader.row.any(cell => column_for(cell) == :name)
  }

  false
}

fn made_strict(text: Str, separator: csv.Separator) -> Text {
  csv.repair(text, separator, csv.Leniency { quotes: :allow_stray, trim_around_quotes: true })
}

// The rows that have something in them, with their cells trimmed.
fn read_rows(text: Str) -> List<Row> fails Problem {
  separator = separator_of(text)
  strict = made_strict(text, separator)
  var reader = csv.reader(strict, separator)
  var rows = List<Row>(), headings_have_tabs = false
  loop {
    has_row = reader.next() catch e {
      fail Problem { line: e.line, message: "This can't be read, because {e.kind.message()}." }
    }

    if not has_row { return rows }
    if reader.row.any(cell => is_between_ditto_marks(cell, separator)) {
      fail Problem { line: reader.line, message: stray_quote_complaint }
    }

    if rows.is_empty() { headings_have_tabs = reader.row.any(cell => cell.has('\t')) }
    if reader.row.any(cell => has_tab_inside(cell, separator)) {
      fail Problem { line: reader.line, message: tab_complaint(separator, headings_have_tabs) }
    }

    trimmed = reader.row.map(cell => "{unicode.trim(cell)}")
    if trimmed.any(cell => not cell.is_empty()) {
      rows.push(Row { line: reader.line, cells: trimmed })
    }
  }
}

const stray_quote_complaint = "A quote mark runs several cells together. Remove it, or if it's a ditto mark, write out what it stands for."

// Tabs around a cell's text are only padding, unless tabs are what separates the columns.
fn has_tab_inside(cell: Str, separator: csv.Separator) -> Bool {
  if separator == '\t' { cell.has('\t') } else { unicode.trim(cell).has('\t') }
}

// Where tabs separate the columns, only quotes can have put one in a cell. Two stray quotes make
// one cell of all that's between them, which may be whole classmates.
table tab_complaint(separator: csv.Separator, headings_have_tabs: Bool) -> Str {
  '\t' | _     => stray_quote_complaint
  _    | false => "This row has tabs, but the headings don't. Paste the whole spreadsheet again, with its headings."
  _    | true  => "A cell has a tab inside it. Remove the tab, or paste the whole spreadsheet again."
}

// In a CSV file, an address may have commas and line breaks. So there the sign of stray quotes is
// that each had a cell to itself, as a ditto mark does.
fn is_between_ditto_marks(cell: Str, separator: csv.Separator) -> Bool {
  if not cell.has('\n') { return false }
  ends = [cell[0], cell[cell.size - 1]]
  ends.has(separator) and ends.all(end => end == separator or end is '\r' | '\n')
}

fn Row.problem(self, message: Str) -> Problem { Problem { line: @line, message } }

// It fails at the first row that's wrong, since skipping one would lose a classmate.
pub fn read(text: Str) -> Roster fails Problem {
  claim if succeeds { has_no_namesakes(result.people) }
  claim if succeeds {
    every person in result.people { names_each_group(person.pursuits) }
  }

  rows = read_rows(text)
  header = rows.first()
    else fail Problem { line: 1, message: "Paste a roster here, with its headings." }
  columns = header.cells.map(heading => column_for(heading))
  if not columns.has(:name) {
    fail header.problem("The first row needs a heading called Name.")
  }

  for i, column in columns {
    if column is not :pursuit(_) | :ignored and columns[..i].has(column) {
      fail header.problem("The column “{header.cells[i]}” repeats an earlier one.")
    }
  }

  if rows.size == 1 { fail header.problem("There's nobody under the headings.") }
  var vague = Set<Size>()
  people = read_people(columns, rows[1..], edit vague)
  Roster {
    people,
    lines: rows[1..].map(row => row.line),
    ignored_columns: ignored_columns(header, rows[1..]),
    vague_columns: Set.of(vague.keys().sorted().map(i => header.cells[i])).keys(),
  }
}

fn ignored_columns(header: Row, rows: [Row]) -> List<Text> {
  var names = List<Text>()
  for i, heading in header.cells {
    if column_for(heading) != :ignored { continue }
    if not heading.is_empty() {
      names.push(heading)
    } else if rows.any(row => row.cells.get(i) is some(cell) and not cell.is_empty()) {
      names.push("column {i + 1} (no heading)")
    }
  }

  names
}

// Adds to `vague` the position of each column in which an entry names no group.
fn read_people(columns: [Column], rows: [Row], edit vague: Set<Size>) -> List<Person>
    fails Problem {
  claim if succeeds { result.size == rows.size and has_no_namesakes(result) }
  claim if succeeds {
    every person in result { names_each_group(person.pursuits) }
  }

  if rows.get(max_class_size) is some(extra) {
    fail extra.problem("A class can have up to {max_class_size.with_commas()} people.")
  }

  var people = List<Person>(), names = Set<Text>()
  for row in rows {
    invariant every known in people { names.has(name_key(known.name)) }

    person = read_person(columns, row, edit vague)
    if not names.add(name_key(person.name)) {
      fail row.problem("{person.name} is listed twice. Tell namesakes apart with a middle initial.")
    }

    people.push(person)
  }

  people
}

fn read_person(columns: [Column], row: Row, edit vague: Set<Size>) -> Person fails Problem {
  claim if succeeds { names_each_group(result.pursuits) }

  var person = Person { name: "" }
  for i, cell in row.cells {
    if cell.is_empty() { continue }
    column = columns.get(i) else fail row.problem(
      "There are more cells than headings. Put quotes around any that has a comma."
    )
    if read_cell(edit person, column, cell) is some(complaint) { fail row.problem(complaint) }
    if person.pursuits.any(pursuit => pursuit.needs_naming()) {
      _ = vague.add(i)
      person.pursuits.retain(pursuit => not pursuit.needs_naming())
    }
  }

  if person.name.is_empty() { fail row.problem("This row has no name.") }
  person.pursuits.sort_by(pursuit => Int(pursuit.kind))
  person
}

// Returns what's wrong with the cell, if anything is.
fn read_cell(edit person: Person, column: Column, cell: Str) -> Text? {
  match column {
    :name => person.name = cell.words().list().join(" ")
    :address => person.address = cell
    :letters if entries.read_yes_or_no(cell) == false => {}
    :letters => person.offer = read_offer(cell)
      else return "Letters should be a number up to {max_class_size.with_commas()}, not “{cell}”."
    :silent => person.is_silent =
      entries.read_yes_or_no(cell) else return "Silent should be yes or no, not “{cell}”."
    :pursuit(kind) => {
      pursuits = cells.read_pursuits(kind, cell)
        else return "The brackets in “{cell}” should hold years of study from 1 to {last_year}, as in (2) or (1-3)."
      for pursuit in pursuits { cells.add_pursuit(edit person.pursuits, pursuit) }
    }
    :ignored => {}
  }

  none
}

fn read_offer(cell: Str) -> Offer? { Offer.of(try cell.to_int()) }

pub fn write(people: [Person]) -> Text {
  var out = csv.Writer.for_programs(',', line_ending: :lf)
  for heading in ["Name", "Letters", "Silent"] { out.write_cell(heading) }
  for kind in Kind.all { out.write_cell(kind.heading) }
  out.write_cell("Address")

  for person in people {
    out.end_row()
    out.write_cell(person.name)
    out.write_cell(if person.offer > 0 { "{person.offer}" } else { "" })
    out.write_cell(if person.is_silent { "yes" } else { "" })
    for kind in Kind.all {
      out.write_cell(cells.write_pursuits(person.pursuits.filter(it => it.kind == kind)))
    }

    out.write_cell(person.address)
  }

  out.take_text()
}
