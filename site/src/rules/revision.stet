// Carries the officer's decisions over to a corrected roster. People are recognized by name.
import ./cutting_back
import ./handouts { Handouts }
import ./ledger { Ledger }
import ./outcomes
import ./people { Id, Person, has_no_namesakes, have_same_name, name_key }
import ./plan { Plan }
import ./roster { Problem, Roster }

// Where each of the earlier people is in the new roster.
pub fn new_ids(before: Ledger, people: [Person]) -> List<Id?> {
  claim follows_names(before.people, people, result)

  var by_name = Map<Text, Id>()
  for id, person in people {
    invariant every key, found in by_name { found < id and name_key(people[found].name) == key }

    invariant every done in 0..id { by_name.has(name_key(people[done].name)) }

    by_name[name_key(person.name)] = id
  }

  before.people.map(person => by_name.get(name_key(person.name)))
}

pub spec fn follows_names(earlier: [Person], people: [Person], ids: [Id?]) -> Bool {
  ids.size == earlier.size and every id, person in earlier {
    if ids[id] is some(now) {
      now < people.size and have_same_name(person, people[now])
    } else {
      every other in people { not have_same_name(person, other) }
    }
  }
}

pub fn count_staying(before: Ledger, people: [Person]) -> Int {
  new_ids(before, people).count(id => id is not none)
}

// A roster can't be used if it gives a writer fewer letters than the posted ones that it keeps.
pub fn refusal(before: Ledger, found: Roster) -> Problem? {
  ids = new_ids(before, found.people)
  senders = before.ids().filter_map(id => kept_sender(before, ids, id))
  for writer, person in found.people {
    posted = senders.count(sender => sender == writer)
    if posted > person.offer {
      message = "{person.name} has already posted {posted.with_noun("letter", "letters")}."
      return Problem { line: found.lines[writer], message }
    }
  }

  none
}

// Who has posted this classmate's letter, in the new roster, if both are still in it.
pub fn kept_sender(before: Ledger, ids: [Id?], id: Id) -> Id? {
  if before.posted.has(id) and ids[id] is not none { ids[try before.writers[id]] } else { none }
}

// The plan for a corrected roster, which either keeps the present pairs or shares out afresh.
// cutting_back.stet says who gives way if the pairs don't all fit.
pub fn plan_for(before: Ledger, people: [Person], keeps_pairs: Bool) -> Plan {
  claim result.ledger.people == people
  claim if has_no_namesakes(people) { stay_apart(before, result.ledger) }
  claim if has_no_namesakes(people) { stay_withdrawn(before, result.ledger) }
  claim every id in before.posted {
    if carries_letter(before, people, id) { keeps_letter(before, result.ledger, id) }
  }

  var plan = Plan(carry_over(before, people))
  if keeps_pairs {
    plan.put_need_first(earlier_writers(before, people))
  } else {
    plan.share_afresh()
  }

  prove outcomes.keeps_posted(carry_over(before, people), plan.ledger)
  plan
}

// A writer's record follows their name, and goes if the name does.
pub fn handouts_for(before: Ledger, people: [Person], given: Handouts) -> Handouts {
  claim if has_no_namesakes(before.people) and has_no_namesakes(people) {
    every earlier, person in before.people {
      every now, other in people {
        if have_same_name(person, other) { result.pages.get(now) == given.pages.get(earlier) }
      }
    }
  }

  given.renumbered(new_ids(before, people))
}

// Two people who were kept apart still are, wherever their names are in the new roster.
spec fn stay_apart(before: Ledger, after: Ledger) -> Bool {
  every pair in before.forbidden {
    every one, first in after.people {
      every other, second in after.people {
        if have_same_name(before.people[pair.0], first)
            and have_same_name(before.people[pair.1], second) {
          after.is_forbidden(one, other)
            and after.writers[one] != other
            and after.writers[other] != one
        }
      }
    }
  }
}

// Nobody who had withdrawn is writing again.
spec fn stay_withdrawn(before: Ledger, after: Ledger) -> Bool {
  every earlier, _ in before.withdrawn {
    every now, person in after.people {
      if have_same_name(before.people[earlier], person) { not after.is_writing(now) }
    }
  }
}

// Someone of the classmate's name has a posted letter, from someone of their writer's name.
pub spec fn keeps_letter(before: Ledger, after: Ledger, id: Id) -> Bool {
  before.writers.get(id) is some(some(sender)) and any now in after.posted {
    have_same_name(before.people[id], after.people[now])
      and after.writers[now] is some(writer)
      and have_same_name(before.people[sender], after.people[writer])
  }
}

// plan_for keeps every letter of which this is true, and a warning names the others.
pub spec fn carries_letter(before: Ledger, people: [Person], id: Id) -> Bool {
  keeps_letter(before, carry_over(before, people), id)
}

// The writer that each of the new roster's people had, if both are still in it.
fn earlier_writers(before: Ledger, people: [Person]) -> List<Id?> {
  ids = new_ids(before, people)
  var earlier: List<Id?> = List.filled(people.size, none)
  for id, entry in before.writers {
    if ids[id] is some(classmate) and entry is some(writer) { earlier[classmate] = ids[writer] }
  }

  earlier
}

// Keeps every forbidden pair, posted letter, withdrawal, pin and pair that the new roster allows.
pub fn carry_over(before: Ledger, people: [Person]) -> Ledger {
  claim result.people == people
  claim if has_no_namesakes(people) { stay_apart(before, result) }
  claim if has_no_namesakes(people) { stay_withdrawn(before, result) }

  ids = new_ids(before, people)
  var after = Ledger(people)
  carry_forbidden(before, ids, edit after)
  carry_posted(before, ids, edit after)
  carry_withdrawals(before, ids, edit after)
  carry_pairs(before, ids, edit after)
  after
}

fn carry_forbidden(before: Ledger, ids: [Id?], edit after: Ledger) {
  proved require ids.size == before.size() and after.posted.size == 0
  claim identical(after.people, old after.people)
  claim every pair in before.forbidden {
    if ids[pair.0] is some(one) and ids[pair.1] is some(other) { after.is_forbidden(one, other) }
  }

  for (one, other) in before.forbidden {
    invariant every pair in before.forbidden {
      if not _rest.has(pair) and ids[pair.0] is some(first) and ids[pair.1] is some(second) {
        after.is_forbidden(first, second)
      }
    }

    after.forbid(ids[one] else continue, ids[other] else continue)
  }
}

// These are placed before their writers withdraw again, and before any pin takes a letter.
fn carry_posted(before: Ledger, ids: [Id?], edit after: Ledger) {
  proved require ids.size == before.size()
  claim identical(after.people, old after.people)
    and identical(after.forbidden, old after.forbidden)

  for id in 0..before.size() {
    writer = kept_sender(before, ids, id) else continue
    classmate = ids[id] else continue
    after.try_place(writer, classmate)
    after.post(classmate)
  }
}

// All of a writer's names are remembered. Which ones they get is settled when they come back.
fn carry_withdrawals(before: Ledger, ids: [Id?], edit after: Ledger) {
  proved require ids.size == before.size()
  claim identical(after.people, old after.people)
    and identical(after.forbidden, old after.forbidden)
  claim every earlier, _ in before.withdrawn {
    if ids[earlier] is some(writer) { not after.is_writing(writer) }
  }

  for earlier, names in before.withdrawn {
    after.restore_withdrawal(ids[earlier] else continue, names.filter_map(name => ids[name]))
  }
}

// If an offer has shrunk, those who come last find their writer full.
fn carry_pairs(before: Ledger, ids: [Id?], edit after: Ledger) {
  claim identical(after.people, old after.people)
    and identical(after.forbidden, old after.forbidden)
  claim identical(after.withdrawn, old after.withdrawn)
    and identical(after.posted, old after.posted)

  for id in cutting_back.keeping_order(before) {
    classmate = ids[id] else continue
    writer = ids[before.writers[id] else continue] else continue
    after.try_place(writer, classmate)
    if before.pinned.has(id) { after.pin(classmate) }
  }
}
