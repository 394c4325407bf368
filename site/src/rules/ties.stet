// What two people shared, how much it counts for, and how to say it.
import ./people { Person, Pursuit, Year }
import ./wording

// Returns none if the two were never there at once. An empty list stands for all the years.
fn common_years(ours: [Year], theirs: [Year]) -> List<Year>? {
  claim every year: Year {
    (result is some(years) and covers(years, year)) == (covers(ours, year) and covers(theirs, year))
  }

  if ours.is_empty() { return theirs }
  if theirs.is_empty() { return ours }
  common = ours.filter(year => theirs.has(year))
  if common.is_empty() { none } else { common }
}

spec fn covers(years: [Year], year: Year) -> Bool { years.is_empty() or years.has(year) }

fn overlap(ours: Pursuit, theirs: Pursuit) -> Pursuit? {
  if ours.kind != theirs.kind { return none }
  years = try common_years(ours.years, theirs.years)
  if ours.group_key() != theirs.group_key() { return none }
  Pursuit { ..ours, years }
}

fn points(tie: Pursuit) -> Int { tie.kind.points * max(1, tie.years.size) }

// Everything that the two did in the same years, strongest first.
pub fn between(writer: Person, classmate: Person) -> List<Pursuit> {
  writer.pursuits
    .flat_map(ours => classmate.pursuits.filter_map(theirs => overlap(ours, theirs)))
    .sorted_by(tie => -points(tie))
}

// This is zero for two people who shared nothing.
pub fn strength(writer: Person, classmate: Person) -> Int { between(writer, classmate).sum(points) }

pub fn describe(tie: Pursuit) -> Text {
  phrase: Text = match tie.kind {
    :staircase => "same staircase"
    :house => "under the same roof"
    :boat => "rowed together"
    :choir => "sang together"
    // Only a class that was saved under earlier rules has one of these with no name.
    :team | :society | :subject if tie.name.is_empty() => "same {tie.kind.name}"
    :team | :society => "{tie.name} together"
    :subject => "read {tie.name} together"
  }

  wording.with_years(phrase, tie.years)
}

// The reason that goes beside a name. It doesn't pretend to a tie where there's none.
pub fn reason(writer: Person, classmate: Person) -> Text {
  between(writer, classmate).first().map(describe) else "same class, no closer tie on record"
}
