// Reads and writes the roster's cells, such as "B (1); D (2-3)" in the Staircase column.
import unicode
import ./entries
import ./people { Kind, Pursuit, Year, plainly_typed }

// Returns none if some brackets don't hold years of study.
pub fn read_pursuits(kind: Kind, cell: Str) -> List<Pursuit>? {
  var pursuits = List<Pursuit>()
  separated = with_semicolons(kind, cell)
  for part in separated.split(';') {
    (written, brackets) = unicode.trim(part).cut('(')
    years: List<Year> = if brackets is some(inside) {
      try entries.read_years(try inside.strip_suffix(")"))
    } else {
      []
    }

    match entries.meaning(kind, plainly_typed(written), had_brackets: brackets is not none) {
      :no => {}
      :yes => pursuits.push(Pursuit { kind, name: "", years })
      :group(name) => pursuits.push(Pursuit { kind, name, years })
      :years_alone(bare) => pursuits.push(Pursuit { kind, name: "", years: bare })
    }
  }

  pursuits
}

// Puts a semicolon in place of each comma that separates entries.
fn with_semicolons(kind: Kind, cell: Str) -> Text {
  // A subject's name may have a comma, so there one only separates after a bracket.
  if kind == :subject { return cell.replace("),", ");") }

  var separated = "", is_in_brackets = false
  for char in cell.chars {
    if char is '(' | ')' { is_in_brackets = char == '(' }
    separated.push_char(if char == ',' and not is_in_brackets { ';' } else { char })
  }

  separated
}

// Joins a pursuit to an earlier mention of it, so that no tie is counted twice.
pub fn add_pursuit(edit pursuits: List<Pursuit>, take added: Pursuit) {
  key = added.group_key()
  for edit known in pursuits {
    if known.kind != added.kind or known.group_key() != key { continue }
    if known.years.is_empty() or added.years.is_empty() {
      known.years = []
    } else {
      known.years = (known.years + added.years.filter(year => not known.years.has(year))).sorted()
    }

    return
  }

  pursuits.push(added)
}

pub fn write_pursuits(pursuits: [Pursuit]) -> Text { pursuits.map(write_pursuit).join("; ") }

fn write_pursuit(pursuit: Pursuit) -> Text {
  name = if pursuit.name.is_empty() { "yes" } else { pursuit.name }
  years = pursuit.years
  last = years.last() else return name
  if years.size > 1 and last - years[0] == years.size - 1 { return "{name} ({years[0]}-{last})" }
  "{name} ({years.map(year => "{year}").join(" & ")})"
}
