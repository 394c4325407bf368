import ./samples { ann, bob, cat, dan, eve, fay, six }

fn planned(offer: Offer) -> Plan { Plan(Ledger(six(offer))) }

// The writers of Dan, Eve and Fay.
fn last_three(plan: Plan) -> List<Id?> { plan.ledger.writers[dan..] }

test "a withdrawn writer's names go to someone else who knew them, and come back with the writer" {
  var plan = planned(4)
  before = copy plan
  expect last_three(plan) == [ann, bob, cat]
  plan.withdraw(ann)
  expect last_three(plan) == [cat, bob, cat]
  plan.reinstate(ann)
  expect plan == before
}

test "with no letters to spare, a withdrawn writer's names are left unplaced" {
  var plan = planned(1)
  plan.withdraw(ann)
  expect last_three(plan) == [none, bob, cat]
}

test "sharing afresh moves nobody if nothing has changed" {
  var plan = planned(each(0, 1, 2, 4))
  before = copy plan
  plan.share_afresh()
  expect plan == before
}
