// Reads and writes the roster's cells, such as "B (1); D (2-3)" in the Staircase column.
import unicode
import ./people { Kind, Pursuit, Year, plainly_typed }

const yes_words: List<Text> = ["yes", "y", "true", "x", "1", "✓"]

const no_words: List<Text> = [
  "", "no", "n", "false", "0", "-", "–", "—", "none", "n/a", "?", "unknown",
]

const placeholder_words: List<Text> = [
  "#n/a", "na", "n.a.", "null", "tbc", "not known", "nil", "ditto", "no.", "#ref!", "✗", "☐",
]

const placeholder_marks = "-–—?.…_/\"“” "

pub fn read_yes_or_no(cell: Str) -> Bool? {
  word = unicode.name_key(cell)
  if yes_words.has(word) { true } else if no_words.has(word) { false } else { none }
}

// Returns none if some brackets don't hold years of study.
pub fn read_pursuits(kind: Kind, cell: Str) -> List<Pursuit>? {
  var pursuits = List<Pursuit>()
  separated = with_semicolons(kind, cell)
  for part in separated.split(';') {
    (written, brackets) = unicode.trim(part).cut('(')
    var plain = plainly_typed(written), years = List<Year>()
    if brackets is some(inside) {
      years = try read_years(try inside.strip_suffix(")"))
    } else if read_bare_years(kind, plain) is some(bare) {
      (plain, years) = ("", bare)
    }

    if read_name(kind, plain, has_years: not years.is_empty()) is some(name) {
      pursuits.push(Pursuit { kind, name, years })
    }
  }

  pursuits
}

// Puts a semicolon in place of each comma that separates entries.
fn with_semicolons(kind: Kind, cell: Str) -> Text {
  // A subject's name may have a comma, so there one only separates after a bracket.
  if kind == :subject { return cell.replace("),", ");") }

  var separated = "", is_in_brackets = false
  for char in cell.chars {
    if char is '(' | ')' { is_in_brackets = char == '(' }
    separated.push_char(if char == ',' and not is_in_brackets { ';' } else { char })
  }

  separated
}

// Reads an entry that's only years, without their brackets. Staircase 03 and Boat 2 are names.
fn read_bare_years(kind: Kind, written: Str) -> List<Year>? {
  if written.has('0') { return none }
  if written.size == 1 and kind is :staircase | :house | :boat | :choir { return none }
  read_years(written)
}

// Two people who both have "no" under Choir didn't sing together, so such a cell gives none.
fn read_name(kind: Kind, written: Str, has_years: Bool) -> Text? {
  if written.is_empty() and has_years { return "" }

  // A staircase or a house may really be called N, X or 1.
  if kind is :staircase | :house and written.size == 1 and written[0].to_digit(36) is not none {
    return written
  }

  match read_yes_or_no(written) {
    some(true) => ""
    some(false) => none
    none if is_placeholder(written) => none
    none if kind is not :boat | :choir and not has_letter_or_number(written) => ""
    none => written
  }
}

// This goes by Unicode's categories, so any script counts, and so does a numeral such as Ⅳ.
fn has_letter_or_number(written: Str) -> Bool {
  for char in written.chars {
    if unicode.category(char).label[0] is 'L' | 'N' { return true }
  }

  false
}

// What a person or a spreadsheet puts where nothing is known. Other marks may be a tick.
fn is_placeholder(written: Str) -> Bool {
  for char in written.chars {
    if not placeholder_marks.contains("{char}") {
      return placeholder_words.has(unicode.name_key(written))
    }
  }

  true
}

// Reads "2", "1-3", "1, 3" or "1 & 3".
fn read_years(text: Str) -> List<Year>? {
  var years = Set<Year>()
  plain = text.replace("–", "-").replace("&", ",")
  for span in plain.split(',') {
    (start, end) = span.cut('-')
    first = try read_year(start)
    last = try read_year(end else start)
    if last < first { return none }
    for year in first..=last { _ = years.add(year) }
  }

  years.keys().sorted()
}

fn read_year(text: Str) -> Year? { Year.of(try text.trim().to_int()) }

// Joins a pursuit to an earlier mention of it, so that no tie is counted twice.
pub fn add_pursuit(edit pursuits: List<Pursuit>, take added: Pursuit) {
  key = unicode.name_key(added.name)
  for edit known in pursuits {
    if known.kind != added.kind or unicode.name_key(known.name) != key { continue }
    if known.years.is_empty() or added.years.is_empty() {
      known.years = []
    } else {
      known.years = (known.years + added.years.filter(year => not known.years.has(year))).sorted()
    }

    return
  }

  pursuits.push(added)
}

pub fn write_pursuits(pursuits: [Pursuit]) -> Text { pursuits.map(write_pursuit).join("; ") }

fn write_pursuit(pursuit: Pursuit) -> Text {
  name = if pursuit.name.is_empty() { "yes" } else { pursuit.name }
  years = pursuit.years
  last = years.last() else return name
  if years.size > 1 and last - years[0] == years.size - 1 { return "{name} ({years[0]}-{last})" }
  "{name} ({years.map(year => "{year}").join(" & ")})"
}
