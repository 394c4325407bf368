// Compares the name that a full writer gives up with trying each of their names in turn. The model
// has the matching place whoever is then unplaced, and judges the whole class as README.md says.
import random
import ./changes { Change }
import ./ledger { Ledger }
import ./matching
import ./people { Id, Kind, Person, Pursuit, Year }
import ./plan { Plan }
import ./samples { person }
import ./ties

// How far a class falls short of each aim, most important first.
fn shortfalls(after: Ledger, is_like_for_like: Bool) -> List<Int> {
  unplaced = after.names_of(none).map(id => after.people[id])
  var strangers = 0, points = 0
  for id, reader in after.people {
    strength = ties.strength(after.people[after.writers[id] else continue], reader)
    weight = if reader.is_silent { 2 } else { 1 }
    if strength == 0 { strangers += weight }
    points += weight * min(strength, 40)
  }

  [
    unplaced.size,
    unplaced.count(it => it.is_silent),
    unplaced.count(it => not it.is_silent and it.offer == 0),
    if is_like_for_like { 0 } else { 1 },
    strangers,
    -points,
  ]
}

// The class if this name gave way to a pin, or with no pin, to a lowered offer.
fn without(take ledger: Ledger, writer: Id, name: Id, pinned: Id?) -> Ledger {
  ledger.release(name)
  if pinned is some(classmate) {
    ledger.release(classmate)
    ledger.try_place(writer, classmate)
    ledger.pin(classmate)
  } else {
    ledger.set_offer(writer, ledger.load(writer))
  }

  for pair in matching.propose(ledger, :repair) { ledger.try_place(pair.writer, pair.classmate) }
  ledger
}

fn expect_best_choice(plan: Plan, writer: Id, pinned: Id?) {
  before = plan.ledger
  names =
    before.names_of(writer).filter(id => not before.pinned.has(id) and not before.posted.has(id))
  if before.spare(writer) > 0 or names.is_empty() { return }
  if pinned is some(id) and before.posted.has(id) { return }

  change: Change = if pinned is some(id) { :pin(writer, id) } else { :lower_offer(writer) }
  after = change.applied_to(plan).ledger
  [chosen] = names.filter(id => after.writers[id] != writer) else panic("just one name gives way")
  expect after == without(before, writer, chosen, pinned)

  wants_silent = pinned is some(id) and before.people[id].is_silent
  achieved = shortfalls(after, before.people[chosen].is_silent == wants_silent)
  for name in names {
    other = without(before, writer, name, pinned)
    expect achieved <= shortfalls(other, before.people[name].is_silent == wants_silent)
  }
}

const spans: List<List<Year>> = [[], [1], [2, 3], [1, 2, 3, 4, 5, 6, 7]]

// There are about as many letters as people. In some classes most are strangers, and in others many
// ties are over the most that counts.
fn drawn_plan(seed: u32) -> Plan {
  var rng = random.new(seed)
  (size, writers, groups) = (6 + rng.below(7), 2 + rng.below(3), 1 + 3 * rng.below(4))
  people = List.filled_by(size, id => Person {
    name: "P{id}",
    offer: if id < writers { 1 + rng.below(2 * size / writers) } else { 0 },
    is_silent: rng.below(3) == 0,
    pursuits: Kind.all.map(kind => Pursuit {
      kind,
      name: "{rng.below(groups)}",
      years: spans[rng.below(spans.size)],
    }),
  })

  var plan = Plan(Ledger(people))
  for _ in 0..rng.below(19) {
    (writer, classmate) = (rng.below(writers), rng.below(size))
    match rng.below(14) {
      0 => plan.withdraw(writer)
      1 | 2 => plan.raise_offer(writer)
      3..=5 => plan.pin(writer, classmate)
      6 | 7 => plan.unpin(classmate)
      8 | 9 => plan.post([classmate])
      else => plan.forbid(writer, classmate)
    }
  }

  plan
}

test "after any pin or lowered offer, no other choice of name would have done better" (seed: u32) {
  plan = drawn_plan(seed)
  ledger = plan.ledger
  for writer in ledger.active_writers() {
    if ledger.people[writer].offer > 1 { expect_best_choice(plan, writer, none) }
    for id, entry in ledger.writers {
      if entry != writer and ledger.may_write(writer, id) { expect_best_choice(plan, writer, id) }
    }
  }
}

test "the choice is the best in the largest class too, with letters to spare or too few" {
  set_time_limit(120s)
  offer = each(88, 91)
  people = List.filled_by(1000, id => {
    letters = if id == 0 { 10 } else if id < 12 { offer } else { 0 }
    person("P{id}", "{id % 9}", letters, is_silent: id % 4 == 0)
  })

  plan = Plan(Ledger(people))
  expect plan.ledger.spare(0) == 0
  expect_best_choice(plan, 0, none)
  for id in plan.ledger.names_of(1)[..3] { expect_best_choice(plan, 0, id) }
}
