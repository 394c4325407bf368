const ann = 0
const bob = 1
const cat = 2
const dan = 3

fn four() -> Ledger {
  Ledger([
    Person { name: "Ann", offer: 2 },
    Person { name: "Bob", offer: 1 },
    Person { name: "Cat" },
    Person { name: "Dan" },
  ])
}

test "a writer takes names up to their offer, and never their own" {
  var ledger = four()
  for classmate in 0..4 { ledger.try_place(ann, classmate) }
  ledger.try_place(cat, dan)
  ledger.try_place(bob, cat)
  expect ledger.names_of(ann) == [bob, cat]
  expect ledger.names_of(none) == [ann, dan]
}

test "forbidding parts a pair in both directions, even a pinned one" {
  var ledger = four()
  ledger.try_place(ann, bob)
  ledger.try_place(bob, ann)
  ledger.pin(bob)
  ledger.forbid(ann, bob)
  ledger.forbid(bob, ann)
  ledger.try_place(bob, ann)
  expect ledger.names_of(none).size == 4 and ledger.pinned.size == 0
  expect ledger.forbidden.size == 1

  ledger.allow(bob, ann)
  expect ledger.can_take(ann, bob)
}

test "a withdrawn writer's names are remembered, even if they withdraw twice" {
  var ledger = four()
  ledger.try_place(ann, dan)
  ledger.withdraw(ann)
  ledger.withdraw(ann)
  expect ledger.active_writers() == [bob] and ledger.load(ann) == 0
  expect ledger.reinstate(ann) == [dan]
}

test "a saved ledger that breaks a rule isn't read" {
  var ledger = four()
  ledger.try_place(ann, cat)
  ledger.try_place(ann, dan)
  saved = json.encode(ledger)
  expect json.try_decode<Ledger>(saved) == ledger
  expect json.try_decode<Ledger>(saved.replace(`"offer":2`, `"offer":1`)) is none
}
