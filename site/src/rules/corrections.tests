// Generated corrections to a roster, after generated sessions at the desk. These tests follow each
// person by their address, so they don't depend on how the code recognizes a name.
import ./histories { Member, Step, played }
import ./ledger { Ledger }
import ./people { Id, Person }
import ./revision
import ./roster { Roster }
import ./samples { Few, Sketch, class_of, need, person }
import ./warnings

type Edit = unchanged | in_lower_case | new_offer(Few) | new_contact | respelled | dropped
data Correction { place: Member, change: Edit }

data Session {
  sketches: [Sketch; 6],
  steps: [Step; 16],
  corrections: [Correction; 6],
  newcomer: Sketch?,
}

// `ids` has the new position of each earlier person who should be recognized.
data Revised { before: Ledger, after: Ledger, ids: List<Id?> }

fn Session.revised(self, keeps_pairs: Bool) -> Revised {
  before = played(class_of(@sketches), @steps).ledger
  var people = List<Person>()
  if @newcomer is some(it) {
    people.push(person("New", it.stairs.name, it.offer, it.is_silent))
  }

  for id in before.ids().sorted_by(id => @corrections[id].place) {
    row = Person { ..before.people[id], address: "{id}" }
    people.push(match @corrections[id].change {
      :unchanged => row
      :in_lower_case => Person { ..row, name: row.name.lower_ascii() }
      :new_offer(offer) => Person { ..row, offer }
      :new_contact => Person { ..row, is_silent: not row.is_silent }
      :respelled => Person { ..row, name: "{row.name}e", address: "" }
      :dropped => continue
    })
  }

  ids = before.ids().map(id => Id.of(try people.find_where(it => it.address == "{id}")))
  Revised { before, after: revision.plan_for(before, people, keeps_pairs).ledger, ids }
}

fn Revised.follow(self, names: [Id]) -> List<Id> { names.filter_map(id => @ids[id]) }

fn Revised.warns(self, text: Str) -> Bool { warnings.for_roster(@before, @after.people).has(text) }

test "a forbidden pair stays apart or is warned of, and no other pair is forbidden" (
  session: Session,
  keeps_pairs: Bool,
) {
  revised = session.revised(keeps_pairs)
  (before, after) = (revised.before, revised.after)
  var kept = 0
  for (one, other) in before.forbidden {
    pair = revised.follow([one, other])
    warning = "{before.name(one)} and {before.name(other)} would no longer be kept apart."
    expect revised.warns(warning) == (pair.size < 2)
    [first, second] = pair else continue
    expect after.is_forbidden(first, second)
    expect after.writers[first] != second and after.writers[second] != first
    kept += 1
  }

  expect after.forbidden.size == kept
}

test "a writer keeps as many pins as their offer and posted letters allow, and the rest are warned of" (
  session: Session,
  keeps_pairs: Bool,
) {
  revised = session.revised(keeps_pairs)
  (before, after) = (revised.before, revised.after)
  var kept = List<Id>()
  for earlier, now in revised.ids {
    writer = now else continue
    pins = revised.follow(before.names_of(earlier).filter(id => before.pinned.has(id)))
    held = pins.filter(id => after.pinned.has(id) and after.writers[id] == writer)
    posted = after.names_of(writer).filter(id => after.posted.has(id))
    free = pins.count(id => posted.has(id))
    expect held.size == min(pins.size, after.people[writer].offer - posted.size + free)
    kept.extend(held)
  }

  expect after.pinned == Set.of(kept)
  for id, now in revised.ids {
    is_lost = before.pinned.has(id) and not kept.any(it => now == it)
    expect revised.warns("{before.name(id)}'s pin would be lost.") == is_lost
  }
}

test "a writer keeps as many posted letters as their offer allows, and no other is posted" (
  session: Session,
  keeps_pairs: Bool,
) {
  revised = session.revised(keeps_pairs)
  (before, after) = (revised.before, revised.after)
  var kept = List<Id>()
  for earlier, now in revised.ids {
    writer = now else continue
    posted = revised.follow(before.names_of(earlier).filter(id => before.posted.has(id)))
    held = posted.filter(id => after.posted.has(id) and after.writers[id] == writer)
    expect held.size == min(posted.size, after.people[writer].offer)
    kept.extend(held)
  }

  expect after.posted == Set.of(kept)
}

test "a roster is refused at the first writer with too few letters, or warns of all it forgets" (
  session: Session,
) {
  revised = session.revised(keeps_pairs: true)
  (before, people) = (revised.before, revised.after.people)
  var kept = List.filled(people.size, 0), lost = List<Text>()
  for id, entry in before.writers {
    if not before.posted.has(id) { continue }
    if revised.follow([id, entry else continue]) is [_, writer] {
      kept[writer] += 1
    } else {
      lost.push(before.name(id))
    }
  }

  lines = List.filled_by(people.size, id => Size(id + 2))
  refusal =
    revision.refusal(before, Roster { people, lines, ignored_columns: [], vague_columns: [] })
  if revised.after.ids().first_where(id => kept[id] > people[id].offer) is some(writer) {
    expect refusal is some(problem)
      and problem.line == writer + 2
      and problem.message.starts_with("{people[writer].name} has already posted {kept[writer]} ")
    return
  }

  expect refusal is none
  found = warnings.for_roster(before, people).filter(it => it.starts_with("Posted"))
  expect found.map(it => it.replace(" and ", ", "))
    == if lost.is_empty() {
      []
    } else {
      ["Posted letters that would be forgotten: {lost.join(", ")}."]
    }
}

test "a withdrawn volunteer stays withdrawn, with the names that they could come back to" (
  session: Session,
  keeps_pairs: Bool,
) {
  revised = session.revised(keeps_pairs)
  (before, after) = (revised.before, revised.after)
  for earlier, now in revised.ids {
    had_withdrawn = before.withdrawn.has(earlier)
    warning = "{before.name(earlier)}'s withdrawal would be forgotten."
    is_remembered = now is some(id) and after.withdrawn.has(id)
    expect revised.warns(warning) == (had_withdrawn and not is_remembered)
    writer = now else continue
    offer = after.people[writer].offer
    expect after.withdrawn.has(writer) == (had_withdrawn and offer > 0)
    remembered = after.withdrawn.get(writer) else continue
    expect remembered == revised.follow(before.withdrawn[earlier]).sorted()
  }
}

test "a writer keeps as many of the present pairs as their offer allows, by need" (
  session: Session,
) {
  revised = session.revised(keeps_pairs: true)
  after = revised.after
  for earlier, now in revised.ids {
    writer = now else continue
    names = revised.follow(revised.before.names_of(earlier))
    expect names.count(id => after.writers[id] == writer)
      == min(names.size, after.people[writer].offer)
    movable =
      after.names_of(writer).filter(id => not after.pinned.has(id) and not after.posted.has(id))
    for lost in names.filter(id => after.writers[id] is none) {
      expect movable.all(id => need(after.people[id]) >= need(after.people[lost]))
    }
  }
}
