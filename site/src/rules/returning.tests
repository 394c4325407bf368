// Writers who withdraw, and later come back.
import ./histories { Member, played }
import ./ledger { Ledger }
import ./people { Person }
import ./revision
import ./samples { Sketch, ann, bob, cat, class_of, person }
import ./warnings

test "however writers come and go, those who are writing have their own names" (
  sketches: [Sketch; 6],
  movers: [(Member, Member?); 16],
) {
  var plan = played(class_of(sketches), [])
  first = copy plan.ledger.writers
  for (mover, successor) in movers {
    if plan.ledger.is_writing(mover) {
      plan.withdraw(mover, successor)
    } else {
      plan.reinstate(mover)
    }

    for id, entry in first {
      if entry is some(writer) and not plan.ledger.is_writing(writer) { continue }
      expect plan.ledger.writers[id] == entry
    }
  }
}

fn three(offer: Int) -> List<Person> {
  [person("Ann", offer: offer), person("Bob"), person("Cat", is_silent: true)]
}

fn without_ann() -> Ledger { played(three(2), [:withdraw(ann)]).ledger }

test "a writer whose offer was lowered while they were away comes back to the long-silent" {
  var plan = revision.plan_for(without_ann(), three(1), keeps_pairs: true)
  plan.reinstate(ann)
  expect plan.ledger.names_of(ann) == [cat] and plan.ledger.writers[bob] is none
}

test "a roster that clears a withdrawn writer's offer warns that the withdrawal goes too" {
  expect warnings.for_roster(without_ann(), three(0)).has("Ann's withdrawal would be forgotten.")
}
