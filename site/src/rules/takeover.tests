// A writer who takes over from one who withdraws, but can't have every name.
import ./changes { Change }
import ./histories { Member, Step, played }
import ./people { Offer }
import ./plan { Plan }
import ./samples { Sketch, ann, bob, cat, class_of, dan, eve, fay, need, person }

// Ann writes to Dan, Eve and Fay, Bob to Ann and Cat, and Cat to Bob. Bob knew only Eve.
fn with_offers(bobs: Offer, cats: Offer) -> Plan {
  var ledger = Ledger([
    person("Ann", "ab", offer: 3),
    person("Bob", "b", offer: bobs),
    person("Cat", "a", offer: cats),
    person("Dan", "a"),
    person("Eve", "ab"),
    person("Fay", "a", is_silent: true),
  ])
  for id, writer in [bob, cat, bob, ann, ann, ann] { ledger.try_place(writer, id) }
  Plan(ledger)
}

test "a successor with room for one takes the name that suits best, and keeps their own" {
  var plan = with_offers(3, 6)
  plan.withdraw(ann, successor: bob)
  expect plan.ledger.writers == [bob, cat, bob, cat, bob, cat]
}

test "a successor's last letter goes to the long-silent if nobody else has room" {
  var plan = with_offers(3, 1)
  plan.withdraw(ann, successor: bob)
  expect plan.ledger.writers == [bob, cat, bob, none, none, bob]
}

test "a successor's last letter goes to the name that nobody else may write to" {
  var plan = with_offers(3, 6)
  plan.forbid(cat, dan)
  plan.withdraw(ann, successor: bob)
  expect plan.ledger.writers == [bob, cat, bob, bob, cat, cat]
}

test "a successor isn't given a name that they're kept apart from, from either side" {
  plan = each(Change.forbid(bob, eve), :forbid(eve, bob)).applied_to(with_offers(6, 6))
  expect Change.withdraw(ann, bob).applied_to(plan).ledger.writers == [bob, cat, bob, bob, cat, bob]
}

test "a successor isn't given their own letter" {
  var plan = with_offers(6, 6)
  plan.raise_offer(ann)
  plan.withdraw(bob, successor: cat)
  expect plan.ledger.writers[ann] == cat and plan.ledger.writers[cat] == ann
}

fn unmet_needs(ledger: Ledger) -> List<(Bool, Bool)> {
  ledger.names_of(none).map(id => need(ledger.people[id])).sorted()
}

test "choosing a successor leaves no more unplaced than sharing out, and none in greater need" (
  sketches: [Sketch; 6],
  steps: [Step; 8],
  leaver: Member,
) {
  plan = played(class_of(sketches), steps)
  shared = Change.withdraw(leaver, none).applied_to(plan).ledger
  for successor in 0..6 {
    taken_over = Change.withdraw(leaver, successor).applied_to(plan).ledger
    expect unmet_needs(taken_over) == unmet_needs(shared)
  }
}

test "there's a note of how many names the successor gets just if that isn't all of them" (
  sketches: [Sketch; 6],
  steps: [Step; 8],
  leaver: Member,
) {
  plan = played(class_of(sketches), steps)
  for successor in plan.ledger.possible_successors(leaver) {
    after = Change.withdraw(leaver, successor).applied_to(plan).ledger
    names = after.withdrawn[leaver]
    allowed = names.count(id => plan.ledger.may_write(successor, id))
    taken = min(allowed, plan.ledger.spare(successor))
    expect names.count(id => after.writers[id] == successor) == taken
    ending = if names.all(id => after.writers[id] is not none) { "," } else { "." }
    opening = if taken == 0 { "can't take any{ending}" } else { "can take only {taken} of" }
    match shortfall(plan.ledger, after, leaver, successor) {
      none => expect taken == names.size
      some(note) => expect taken < names.size and note.starts_with("P{successor} {opening}")
    }
  }
}

test "the note says that names are shared out just if each of them gets a writer" (
  sketches: [Sketch; 6],
  steps: [Step; 8],
  leaver: Member,
) {
  plan = played(class_of(sketches), steps)
  for successor in plan.ledger.possible_successors(leaver) {
    after = Change.withdraw(leaver, successor).applied_to(plan).ledger
    note = shortfall(plan.ledger, after, leaver, successor) else continue
    expect note.contains("shared out") == (after.names_of(none) == plan.ledger.names_of(none))
    expect not note.contains("forbid")
  }
}
