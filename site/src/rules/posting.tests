// Letters that have been posted.
import json
import ./changes { Change }
import ./histories { Step, played }
import ./ledger { Ledger }
import ./messages
import ./people { Id }
import ./plan { Plan }
import ./revision
import ./roster { Problem }
import ./samples { Sketch, ann, bob, cat, class_of, dan, person, six }
import ./warnings

fn refusal_shown(change: Change, plan: Plan) -> Text? {
  change.refusal(plan).map(why => messages.refusal(why, plan.ledger))
}

// This keeps its own note of who has posted to whom, in case the ledger forgets a letter.
test "nobody who has been posted a letter is given another writer" (
  sketches: [Sketch; 6],
  steps: List<Step>,
) {
  var plan = played(class_of(sketches), [])
  var senders = Map<Id, Id>()
  for step in steps {
    for id, entry in plan.ledger.writers {
      writer = entry else continue
      if step == :post(id) or step == :post_all(writer) { senders[id] = writer }
      if step == :unpost(id) { _ = senders.swap_remove(id) }
    }

    plan = step.change().applied_to(plan)
    expect plan.ledger.posted == Set.of(senders.keys())
    expect senders.all((id, writer) => plan.ledger.writers[id] == writer)
  }
}

test "a posted letter's pair can't be forbidden from either side" {
  plan = played(six(4), [:pin(ann, bob), :post(bob)])
  change = each(Change.forbid(ann, bob), :forbid(bob, ann))
  expect refusal_shown(change, plan) == "Ann has already written to Bob."
  expect change.applied_to(plan) == plan
}

test "a posted letter can be pinned to its own writer, though that's their whole offer" {
  plan = played(six(1), [:post(dan), :pin(ann, dan)])
  expect plan.ledger.pinned.has(dan) and plan.ledger.has_written(ann, dan)
}

test "a withdrawal releases a posted letter's pin, and nobody else can be pinned to it" {
  plan = played(six(4), [:pin(ann, dan), :post(dan), :withdraw(ann)])
  expect plan.ledger.names_of(ann) == [dan] and plan.ledger.pinned.size == 0
  expect refusal_shown(:pin(cat, dan), plan) == "Ann has already written to Dan."
}

test "an inherited letter that's unmarked goes back to its first writer, whoever returns first" {
  var plan = played(six(6), [:withdraw(ann), :post(dan), :withdraw(cat), :unpost(dan)])
  expect plan.ledger.writers[dan] == bob
  for writer in each([ann, cat], [cat, ann]) { plan.reinstate(writer) }
  expect plan.ledger.writers[dan] == ann
}

test "a withdrawn writer's posted letter lasts through a roster, which has to leave them a letter" {
  before = played(six(4), [:post(dan), :withdraw(ann)]).ledger
  after = revision.plan_for(before, six(1), keeps_pairs: each(true, false)).ledger
  expect after.has_written(ann, dan) and after.withdrawn.has(ann)
  expect revision.refusal(before, roster.read("Name,Letters\n\nDan,\n\nAnn,"))
    == Problem { line: 5, message: "Ann has already posted 1 letter." }
}

test "a roster that forgets twelve posted letters names ten, even if it's a different class" {
  people = List.filled_by(13, i => person("P{i}", offer: if i == 0 { 12 } else { 0 }))
  expect warnings.for_roster(played(people, [:post_all(0)]).ledger, six(1)) == [
    "Posted letters that would be forgotten: P1, P2, P3, P4, P5, P6, P7, P8, P9, P10 and 2 more.",
  ]
}

test "a saved class isn't read if a posted letter has no writer, or a withdrawn writer has another" {
  plan = played(six(1), [:post(dan), :withdraw(ann)])
  saved = json.encode(plan)
  expect json.try_decode<Plan>(saved) == plan
  damaged = each(`"posted":[]`, `"posted":[0,3]`, `"posted":[3,6]`)
  expect json.try_decode<Plan>(saved.replace(`"posted":[3]`, damaged)) is none
}
