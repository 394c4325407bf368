// What the summary says that a corrected roster would lose, before it's used.
import ./ledger { Ledger }
import ./people { Id, Offer, Person, have_same_name }
import ./revision { carries_letter, carry_over, follows_names, keeps_letter, kept_sender, new_ids }
import ./wording

// A warning names this many people, and counts the rest.
const most_named = 10

// The people that the new roster would drop, and the decisions that it would undo.
pub fn for_roster(before: Ledger, people: [Person]) -> List<Text> {
  claim if has_only_some(before, people) {
    any missing_warning returned warning { result.has(warning) }
  }

  claim before missing_warning(_, named) {
    every id, person in before.people { named.has(id) == not is_listed(person, people) }
  }

  claim every id in before.posted {
    carries_letter(before, people, id)
      or any posted_warning(_, named) returned warning { named.has(id) and result.has(warning) }
  }

  claim warns_of_lost_pairs(before, people, result)
  claim every id in 0..before.size() { warns_of_lost_withdrawal(before, id, people, result) }

  ids = new_ids(before, people)
  after = carry_over(before, people)
  about_missing(before, people)
    + about_posted(before, ids, after)
    + about_pairs(before, people, ids)
    + before.ids().flat_map(id => about_person(before, id, after, ids[id]))
}

// A wholly different class isn't a correction, so nobody is missing from it.
fn about_missing(before: Ledger, people: [Person]) -> List<Text> {
  missing = missing_from(before, people)
  if 0 < missing.size < before.size() { [missing_warning(before, missing)] } else { [] }
}

fn about_posted(before: Ledger, ids: [Id?], after: Ledger) -> List<Text> {
  proved require follows_names(before.people, after.people, ids)
  claim every id in before.posted {
    keeps_letter(before, after, id)
      or any posted_warning(_, named) returned warning { named.has(id) and result.has(warning) }
  }

  forgotten = forgotten_letters(before, ids, after)
  if forgotten.is_empty() { [] } else { [posted_warning(before, forgotten)] }
}

fn about_pairs(before: Ledger, people: [Person], ids: [Id?]) -> List<Text> {
  proved require follows_names(before.people, people, ids)
  claim warns_of_lost_pairs(before, people, result)

  before.forbidden.keys()
    .filter(pair => ids[pair.0] is none or ids[pair.1] is none)
    .map(pair => pair_warning(before.people[pair.0], before.people[pair.1]))
}

// What one person would lose. `now` is where they are in the new roster.
fn about_person(before: Ledger, id: Id, after: Ledger, now: Id?) -> List<Text> {
  person = before.people[id]
  is_still_pinned = now is some(found) and after.pinned.has(found)
  offer = now.map(found => after.people[found].offer)

  var warnings = List<Text>()
  if before.pinned.has(id) and not is_still_pinned { warnings.push(pin_warning(person)) }
  if before.withdrawn.has(id) and offer is none | some(0) {
    warnings.push(withdrawal_warning(person))
  }

  if offer is some(letters) and letters != person.offer {
    warnings.push(offer_warning(person, letters))
  }

  warnings
}

fn missing_from(before: Ledger, people: [Person]) -> List<Id> {
  claim every id, person in before.people { result.has(id) == not is_listed(person, people) }
  claim (result.size < before.size()) == any person in before.people { is_listed(person, people) }

  ids = new_ids(before, people)
  before.ids().filter(id => ids[id] is none)
}

// The classmates whose letter is posted, and hasn't been carried over.
fn forgotten_letters(before: Ledger, ids: [Id?], after: Ledger) -> List<Id> {
  proved require follows_names(before.people, after.people, ids)
  claim every id in before.posted { keeps_letter(before, after, id) or result.has(id) }

  before.ids().filter(id => before.posted.has(id) and not is_carried(before, ids, after, id))
}

fn is_carried(before: Ledger, ids: [Id?], after: Ledger, id: Id) -> Bool {
  kept_sender(before, ids, id) is some(writer)
    and ids[id] is some(classmate)
    and after.has_written(writer, classmate)
}

fn missing_warning(before: Ledger, missing: [Id]) -> Text {
  "Missing from this roster: {first_few(before, missing)}."
}

fn posted_warning(before: Ledger, forgotten: [Id]) -> Text {
  "Posted letters that would be forgotten: {first_few(before, forgotten)}."
}

fn first_few(ledger: Ledger, names: [Id]) -> Text {
  var parts: List<Text> = names[..min(names.size, most_named)].map(id => ledger.people[id].name)
  if names.size > most_named { parts.push("{names.size - most_named} more") }
  wording.listed(parts)
}

fn pair_warning(one: Person, other: Person) -> Text {
  "{one.name} and {other.name} would no longer be kept apart."
}

fn pin_warning(classmate: Person) -> Text { "{classmate.name}'s pin would be lost." }

fn withdrawal_warning(writer: Person) -> Text { "{writer.name}'s withdrawal would be forgotten." }

fn offer_warning(writer: Person, offer: Offer) -> Text {
  "{writer.name}'s offer would go from {writer.offer} to {offer}."
}

spec fn has_only_some(before: Ledger, people: [Person]) -> Bool {
  (any person in before.people { is_listed(person, people) })
    and any person in before.people { not is_listed(person, people) }
}

// Each forbidden pair has both its names in the new roster, or else has a warning.
spec fn warns_of_lost_pairs(before: Ledger, people: [Person], found: [Text]) -> Bool {
  every pair in before.forbidden {
    (one, other) = (before.people[pair.0], before.people[pair.1])
    (is_listed(one, people) and is_listed(other, people)) or found.has(pair_warning(one, other))
  }
}

// Someone who has withdrawn is a volunteer in the new roster, or else has a warning.
spec fn warns_of_lost_withdrawal(before: Ledger, id: Id, people: [Person], found: [Text]) -> Bool {
  if before.withdrawn.has(id) and before.people.get(id) is some(writer) {
    found.has(withdrawal_warning(writer))
      or any other in people { have_same_name(writer, other) and other.offer > 0 }
  }
}

spec fn is_listed(person: Person, people: [Person]) -> Bool {
  any other in people { have_same_name(person, other) }
}
