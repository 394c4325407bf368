// Carries the officer's decisions over to a corrected roster. People are recognized by name.
import unicode
import ./ledger { Ledger }
import ./people { Id, Person }
import ./plan { Plan }

// Where each of the earlier people is in the new roster.
fn new_ids(before: Ledger, people: [Person]) -> List<Id?> {
  var by_name = Map<Text, Id>()
  for id, person in people { by_name[unicode.name_key(person.name)] = id }
  before.people.map(person => by_name.get(unicode.name_key(person.name)))
}

pub fn count_staying(before: Ledger, people: [Person]) -> Int {
  new_ids(before, people).count(id => id is not none)
}

// The plan for a corrected roster, which either keeps the present pairs or shares out afresh.
pub fn plan_for(before: Ledger, people: [Person], keeps_pairs: Bool) -> Plan {
  var plan = Plan(carry_over(before, people))
  if keeps_pairs {
    plan.put_need_first(earlier_writers(before, people))
  } else {
    plan.share_afresh()
  }

  plan
}

// The writer that each of the new roster's people had, if both are still in it.
fn earlier_writers(before: Ledger, people: [Person]) -> List<Id?> {
  ids = new_ids(before, people)
  var earlier: List<Id?> = List.filled(people.size, none)
  for id, entry in before.writers {
    if ids[id] is some(classmate) and entry is some(writer) { earlier[classmate] = ids[writer] }
  }

  earlier
}

// Keeps every forbidden pair, withdrawal, pin and pair that the new roster allows.
fn carry_over(before: Ledger, people: [Person]) -> Ledger {
  ids = new_ids(before, people)
  var after = Ledger(people)
  for (one, other) in before.forbidden {
    after.forbid(ids[one] else continue, ids[other] else continue)
  }

  // Each withdrawal is played again, so that the writer can still come back to their names.
  for earlier, names in before.withdrawn {
    writer = ids[earlier] else continue
    for name in names { after.try_place(writer, ids[name] else continue) }
    after.withdraw(writer)
  }

  // If an offer has shrunk, the pinned and then the long-silent are the ones who stay.
  for id in before.ids()
      .sorted_by(id => (not before.pinned.has(id), not before.people[id].is_silent)) {
    classmate = ids[id] else continue
    writer = ids[before.writers[id] else continue] else continue
    after.try_place(writer, classmate)
    if before.pinned.has(id) { after.pin(classmate) }
  }

  after
}

// The decisions that the new roster would undo, as a respelled name would.
pub fn warnings(before: Ledger, people: [Person]) -> List<Text> {
  ids = new_ids(before, people)
  after = carry_over(before, people)
  var found = List<Text>()
  for (one, other) in before.forbidden {
    if ids[one] is none or ids[other] is none {
      found.push("{before.name(one)} and {before.name(other)} would no longer be kept apart.")
    }
  }

  for id, person in before.people {
    if before.pinned.has(id) and not (ids[id] is some(now) and after.pinned.has(now)) {
      found.push("{person.name}'s pin would be lost.")
    }

    if before.withdrawn.has(id) and ids[id] is none {
      found.push("{person.name}'s withdrawal would be forgotten.")
    }

    if ids[id] is some(now) and people[now].offer != person.offer {
      found.push("{person.name}'s offer would go from {person.offer} to {people[now].offer}.")
    }
  }

  found
}
