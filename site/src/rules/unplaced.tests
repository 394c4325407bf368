import ./samples { ann, bob, cat, person }

test "each way of going without a letter has its own reason" {
  var plan = Plan(Ledger([person("Ann", offer: 3), person("Bob"), person("Cat")]))
  expect reason(plan, ann) == :no_writers
  plan.forbid(ann, cat)
  expect reason(plan, cat) == :all_forbidden
  plan.raise_offer(bob)
  expect reason(plan, ann) == :only_self
  plan.pin(bob, ann)
  expect reason(plan, cat) == :spare_forbidden
  plan.lower_offer(ann)
  plan.lower_offer(ann)
  expect reason(plan, cat) == :all_full
}
