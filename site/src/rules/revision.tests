import ./plan { Plan }
import ./samples { ann, bob, cat, dan, eve, fay, person, six }

fn decided() -> Ledger {
  var plan = Plan(Ledger(six(4)))
  plan.forbid(ann, dan)
  plan.withdraw(bob)
  plan.pin(cat, eve)
  plan.pin(cat, fay)
  plan.ledger
}

test "decisions follow people through a reordered roster and back" {
  before = decided()
  shouted = six(4).reversed().map(it => Person { ..it, name: it.name.upper_ascii() })
  between = carry_over(before, [person("New")] + shouted)
  expect between.is_forbidden(6 - ann, 6 - dan)
  expect warnings(before, between.people) == []
  expect carry_over(between, six(4)) == before
}

test "a decision that can't be kept is warned of" {
  var people = six(4)
  people[dan].name = "Daniel"
  people[bob].name = "Robert"
  people[cat].offer = 1
  expect carry_over(decided(), people).names_of(cat) == [eve]
  expect warnings(decided(), people) == [
    "Ann and Dan would no longer be kept apart.",
    "Bob's withdrawal would be forgotten.",
    "Cat's offer would go from 4 to 1.",
    "Fay's pin would be lost.",
  ]
}

test "a writer whose offer has shrunk keeps the long-silent" {
  var people: List<Person> = [
    person("Ann", offer: 2),
    person("Bob"),
    person("Cat", is_silent: true),
  ]
  plan = Plan(Ledger(people))
  people[ann].offer = 1
  expect carry_over(plan.ledger, people).names_of(ann) == [cat]
}
