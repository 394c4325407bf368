import ./histories { Member, Step }
import ./revision
import ./samples { Sketch, ann, bob, cat, class_of, dan, eve, fay, need, person, six }

fn planned(offer: Offer) -> Plan { Plan(Ledger(six(offer))) }

// The writers of Dan, Eve and Fay.
fn last_three(plan: Plan) -> List<Id?> { plan.ledger.writers[dan..] }

test "a withdrawn writer's names go to someone else who knew them, and come back with the writer" {
  var plan = planned(4)
  before = copy plan
  expect last_three(plan) == [ann, bob, cat]
  plan.withdraw(ann)
  expect last_three(plan) == [cat, bob, cat]
  plan.reinstate(ann)
  expect plan == before
}

test "with no letters to spare, a withdrawn writer's names are left unplaced" {
  var plan = planned(1)
  plan.withdraw(ann)
  expect last_three(plan) == [none, bob, cat]
}

test "sharing afresh moves nobody if nothing has changed" {
  var plan = planned(each(0, 1, 2, 4))
  before = copy plan
  plan.share_afresh()
  expect plan == before
}

test "pinning to a full writer moves one of their names to make room" {
  var plan = planned(1)
  plan.pin(ann, eve)
  expect last_three(plan) == [bob, ann, cat]
  plan.share_afresh()
  expect plan.ledger.writers[eve] == ann
}

test "a writer whose letters are all pinned takes no more pins, and can't offer fewer" {
  var plan = planned(2)
  plan.pin(ann, dan)
  plan.pin(ann, eve)
  expect not plan.can_pin(ann, fay) and not plan.can_lower_offer(ann)
  plan.unpin(eve)
  expect plan.can_pin(ann, fay) and plan.can_lower_offer(ann)
  plan.lower_offer(ann)
  expect plan.ledger.names_of(ann) == [dan]
}

test "a forbidden name goes to the next closest writer, and stays there once it's allowed" {
  var plan = planned(4)
  plan.forbid(ann, dan)
  expect last_three(plan) == [cat, bob, cat]
  expect not plan.can_pin(ann, dan)
  plan.allow(ann, dan)
  expect last_three(plan) == [cat, bob, cat]
}

test "a returning writer leaves a name that has been pinned since" {
  var plan = planned(4)
  plan.withdraw(ann)
  plan.pin(cat, dan)
  plan.reinstate(ann)
  expect last_three(plan) == [cat, bob, cat]
}

// Ann and Bob can write two letters each, and knew none of the four others.
fn strangers() -> Plan {
  others = List.filled_by(4, i => person("Other {i}", is_silent: i < 2))
  Plan(Ledger([person("Ann", offer: 2), person("Bob", offer: 2)] + others))
}

test "a pin swaps like for like, and sharing afresh leaves an equally good sharing alone" {
  (writer, classmate) = (each(ann, bob), each(2..6))
  var plan = strangers()
  plan.pin(writer, classmate)
  expect plan.ledger.silent_load(ann) == 1 and plan.ledger.silent_load(bob) == 1

  plan.unpin(classmate)
  before = copy plan
  plan.share_afresh()
  expect plan == before
}

test "a name that gives way in another's place can take the letter that the pin has freed" {
  var plan = Plan(Ledger([
    person("Ann", "a", offer: 2),
    person("Bob", "b", offer: 1),
    person("Cat", "a"),
    person("Dan", "a", is_silent: true),
    person("Eve", "b", is_silent: true),
  ]))
  plan.forbid(bob, dan)
  expect plan.ledger.writers == [none, none, ann, ann, bob]
  plan.pin(ann, eve)
  expect plan.ledger.writers == [none, none, bob, ann, ann]
}

test "of two who need a letter equally little, the one with the weaker tie gives way" {
  var ledger = Ledger([
    person("Ann", "ab", offer: 3),
    person("Bob", "ab"),
    person("Cat", "a"),
    person("Dan", is_silent: true),
    person("Eve", is_silent: true),
  ])
  for id in [bob, cat, dan] { ledger.try_place(ann, id) }
  var plan = Plan(ledger)
  plan.pin(ann, eve)
  expect plan.ledger.writers == [none, ann, none, ann, ann]
}

test "a full writer passes on the name that loses least with a writer who has room" {
  // Dan has the weakest tie to Ann, Eve the strongest to Bob, and Cat, who knew Dan, is full.
  var ledger = Ledger([
    person("Ann", "abcdefghijk", offer: 3),
    person("Bob", "cdeij", offer: 2),
    person("Cat", "ab", offer: 1),
    person("Dan", "ab"),
    person("Eve", "cdefgh"),
    person("Fay", "ijk"),
  ])
  for id in [dan, eve, fay] { ledger.try_place(ann, id) }
  ledger.try_place(bob, ann)
  ledger.try_place(cat, bob)
  ledger.try_place(bob, cat)
  var plan = Plan(ledger)
  plan.raise_offer(bob)
  plan.lower_offer(ann)
  expect last_three(plan) == [ann, ann, bob]
}

test "a saved plan isn't read if it overlooks someone, or uses a forbidden or withdrawn writer" {
  var plan =
    Plan(Ledger([person("Ann", offer: 3), person("Bob", offer: 1), person("Cat"), person("Dan")]))
  plan.withdraw(bob)
  plan.forbid(ann, dan)
  saved = json.encode(plan)
  expect json.try_decode<Plan>(saved) == plan
  damaged = each("[null,0,null,null]", "[null,0,0,0]", "[null,0,1,null]")
  expect json.try_decode<Plan>(saved.replace("[null,0,0,null]", damaged)) is none
}

// This keeps its own list of who has been kept apart, in case the ledger forgets a pair.
test "people who've been kept apart never meet" (sketches: [Sketch; 6], steps: List<Step>) {
  var plan = Plan(Ledger(class_of(sketches)))
  var apart = List<(Member, Member)>()
  for step in steps {
    is_refused = step.change().refusal(plan) is not none
    plan = step.change().applied_to(plan)
    if step is :forbid(one, other) and not is_refused { apart.extend([(one, other), (other, one)]) }
    if step is :allow(one, other) {
      apart.retain(pair => pair != (one, other) and pair != (other, one))
    }

    expect apart.all(((one, other)) => not plan.ledger.names_of(one).has(other))
  }

  expect json.try_decode<Plan>(json.encode(plan)) == plan
}

type Writer = Int where 0 <= it <= 2
type Squeeze = pin(Member) | lower_at_desk | lower_in_roster

test "whoever gives way finds a writer, if any name with no greater need could have" (
  sketches: [Sketch; 6],
  forbidden: [(Writer, Member); 3],
  squeeze: Squeeze,
) {
  var people = class_of(sketches)
  for id in 0..6 {
    people[id].offer = if id < 3 { sketches[id].offer + 1 } else { 0 }
  }

  var plan = Plan(Ledger(people))
  for (one, other) in forbidden { plan.forbid(one, other) }

  writer = each(0..3)
  names = plan.ledger.names_of(writer)
  people[writer].offer -= 1
  match squeeze {
    :pin(classmate) => plan.pin(writer, classmate)
    :lower_at_desk => plan.lower_offer(writer)
    :lower_in_roster => plan = revision.plan_for(plan.ledger, people, keeps_pairs: true)
  }

  after = plan.ledger
  for lost in names.filter(id => after.writers[id] is none) {
    for kept in after.names_of(writer).filter(id => not after.pinned.has(id)) {
      expect need(people[kept]) > need(people[lost])
        or after.ids().all(heir => not after.can_take(heir, kept))
    }
  }
}
