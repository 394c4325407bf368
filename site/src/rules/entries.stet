// What one entry in a roster's cell means, such as "Chapel", "yes", "n/a" or "1-3". cells.stet
// splits a cell into its entries, and takes off their brackets.
import unicode
import ./people { Kind, Year, folded }

pub type Meaning =
  // They weren't in a group, or nobody knows. Two people with a "no" didn't sing together.
  | no
  // They were in a group, but it isn't named.
  | yes
  | group(name: Text)
  // This is a "yes" for those years.
  | years_alone(List<Year>)

// These answer yes or no under any heading.
const yes_words: List<Text> = ["yes", "y", "true", "x", "1", "✓"]
const no_words: List<Text> = ["", "no", "n", "false", "0", "none", "n/a", "unknown"]
const no_marks: List<Text> = ["-", "–", "—", "?"]

// Placeholders count as "no" only under the headings for ties, where the alternative is to take
// them for a group's name. Silent and Letters refuse them instead, since "ditto" or "tbc" may hide
// a yes or an offer, and a wrong guess there could cost someone their letter.
const placeholder_words: List<Text> = [
  "#n/a", "na", "n.a.", "null", "tbc", "not known", "nil", "ditto", "no.", "#ref!", "✗", "☐",
]

// Any run of these is a placeholder too. Other marks may be a tick.
const placeholder_marks = no_marks.join("") + ".…_/\"“” "

pub fn read_yes_or_no(cell: Str) -> Bool? {
  word = folded(cell)
  if yes_words.has(word) { return true }
  if no_words.has(word) or no_marks.has(word) { false } else { none }
}

// The meaning under a heading for ties. An entry that had years in brackets isn't years itself.
pub fn meaning(kind: Kind, written: Str, had_brackets: Bool) -> Meaning {
  if written.is_empty() and had_brackets { return :yes }
  if single_character(kind, written) is some(special) { return special }
  if not had_brackets and read_bare_years(written) is some(years) { return :years_alone(years) }

  match read_yes_or_no(written) {
    some(true) => :yes
    some(false) => :no
    none if is_placeholder(written) => :no
    none if kind is not :boat | :choir and not has_letter_or_number(written) => :yes
    none => :group(written)
  }
}

// The exceptions for a single letter or digit, which is otherwise read as a word or a year.
fn single_character(kind: Kind, written: Str) -> Meaning? {
  if written.size != 1 { return none }

  match (kind, written[0]) {
    // A staircase or a house may really be called N, X or 1.
    (:staircase | :house, '0'..='9' | 'a'..='z' | 'A'..='Z') => :group(written)
    // Boat 2 is the second boat, but a 1 there is a spreadsheet's tick.
    (:boat | :choir, '1') => :yes
    (:boat | :choir, '2'..='9') => :group(written)
    else => none
  }
}

// A number with a zero, such as Staircase 03, is a name.
fn read_bare_years(written: Str) -> List<Year>? {
  if written.has('0') { none } else { read_years(written) }
}

// This goes by Unicode's categories, so any script counts, and so does a numeral such as Ⅳ.
fn has_letter_or_number(written: Str) -> Bool {
  for char in written.chars {
    if unicode.category(char).label[0] is 'L' | 'N' { return true }
  }

  false
}

fn is_placeholder(written: Str) -> Bool {
  for char in written.chars {
    if not placeholder_marks.contains("{char}") { return placeholder_words.has(folded(written)) }
  }

  true
}

// Reads "2", "1-3", "1, 3" or "1 & 3".
pub fn read_years(text: Str) -> List<Year>? {
  var years = Set<Year>()
  plain = text.replace("–", "-").replace("&", ",")
  for span in plain.split(',') {
    (start, end) = span.cut('-')
    first = try read_year(start)
    last = try read_year(end else start)
    if last < first { return none }
    for year in first..=last { _ = years.add(year) }
  }

  years.keys().sorted()
}

fn read_year(text: Str) -> Year? { Year.of(try text.trim().to_int()) }
