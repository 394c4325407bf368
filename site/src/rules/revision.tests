import ./plan { Plan }
import ./samples { Sketch, ann, bob, cat, class_of, dan, eve, fay, need, person, six }
import ./warnings

fn decided() -> Ledger {
  var plan = Plan(Ledger(six(4)))
  plan.forbid(ann, dan)
  plan.withdraw(bob)
  plan.pin(cat, eve)
  plan.pin(cat, fay)
  plan.ledger
}

test "decisions follow people through a reordered roster and back" {
  before = decided()
  shouted = six(4).reversed().map(it => Person { ..it, name: it.name.upper_ascii() })
  between = carry_over(before, [person("New")] + shouted)
  expect between.is_forbidden(6 - ann, 6 - dan)
  expect warnings.for_roster(before, between.people) == []
  expect carry_over(between, six(4)) == before
}

test "a decision that can't be kept is warned of" {
  var people = six(4)
  people[dan].name = "Daniel"
  people[bob].name = "Robert"
  people[cat].offer = 1
  expect carry_over(decided(), people).names_of(cat) == [eve]
  expect warnings.for_roster(decided(), people) == [
    "Missing from this roster: Bob and Dan.",
    "Ann and Dan would no longer be kept apart.",
    "Bob's withdrawal would be forgotten.",
    "Cat's offer would go from 4 to 1.",
    "Fay's pin would be lost.",
  ]
}

test "a writer whose offer has shrunk keeps the long-silent" {
  var people: List<Person> = [
    person("Ann", offer: 2),
    person("Bob"),
    person("Cat", is_silent: true),
  ]
  plan = Plan(Ledger(people))
  people[ann].offer = 1
  expect carry_over(plan.ledger, people).names_of(ann) == [cat]
}

type Member = Int where 0 <= it <= 6

test "no corrected roster leaves someone out for an unpinned name who needs a letter less" (
  sketches: [Sketch; 7],
  pinned: Member,
  corrected: Member,
) {
  // Three writers begin with letters enough for all, and most corrections leave them short.
  var people = class_of(sketches)
  for id in 0..7 {
    people[id].offer = if id < 3 { 3 } else { 0 }
  }

  var before = Plan(Ledger(people)).ledger
  before.pin(pinned)
  for id in 0..3 { people[id].offer = sketches[id].offer }
  people[corrected].is_silent = not people[corrected].is_silent

  // The rows are reversed, so that an id from the wrong roster would show.
  after = plan_for(before, people.reversed(), keeps_pairs: true).ledger
  for lost in after.names_of(none) {
    former = before.writers[6 - lost] else continue
    for kept in after.names_of(6 - former) {
      expect after.pinned.has(kept) or need(after.people[kept]) >= need(after.people[lost])
    }
  }
}

test "a shrunken offer costs a volunteer nothing if another writer takes the name that's left over" {
  var people: List<Person> = [
    person("Ann", "a", offer: 2),
    person("Bob", offer: 2),
    person("Cat", "a"),
  ]
  before = Plan(Ledger(people)).ledger
  expect before.writers == [bob, ann, ann]
  people[ann].offer = 1
  expect plan_for(before, people, keeps_pairs: true).ledger.writers == [bob, ann, bob]
}
