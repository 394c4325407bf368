// A change as a value, so that it can be previewed, made and reported by the same code.
import ./ledger { Ledger }
import ./outcomes
import ./people { Id }
import ./plan { Plan }

pub type Change =
  | pin(writer: Id, classmate: Id)
  | unpin(classmate: Id)
  | forbid(one: Id, other: Id)
  | allow(one: Id, other: Id)
  | withdraw(writer: Id)
  | reinstate(writer: Id)
  | raise_offer(writer: Id)
  | lower_offer(writer: Id)
  | share_afresh

pub fn Change.applied_to(self, take plan: Plan) -> Plan {
  claim @is_carried_out(old plan.ledger, result.ledger)
  claim if self is :pin(_, _) | :lower_offer(_) {
    outcomes.respects_need(old plan.ledger.writers, result.ledger)
      and outcomes.wastes_no_room(old plan.ledger.writers, result.ledger)
  }

  // Two people who've been kept apart stay apart, until that very pair is allowed.
  claim every pair in old plan.ledger.forbidden {
    result.ledger.forbidden.has(pair)
      or self == :allow(pair.0, pair.1)
      or self == :allow(pair.1, pair.0)
  }

  // No change makes room by dropping a classmate or by stretching an offer.
  claim result.ledger.size() == (old plan).ledger.size()
  claim every id, person in old plan.ledger.people {
    result.ledger.people[id].offer <= person.offer or self == :raise_offer(id)
  }

  match self {
    :pin(writer, classmate) => plan.pin(writer, classmate)
    :unpin(classmate) => plan.unpin(classmate)
    :forbid(one, other) => plan.forbid(one, other)
    :allow(one, other) => plan.allow(one, other)
    :withdraw(writer) => plan.withdraw(writer)
    :reinstate(writer) => plan.reinstate(writer)
    :raise_offer(writer) => plan.raise_offer(writer)
    :lower_offer(writer) => plan.lower_offer(writer)
    :share_afresh => plan.share_afresh()
  }

  plan
}

spec fn Change.is_carried_out(self, before: Ledger, after: Ledger) -> Bool {
  match self {
    :pin(writer, classmate) => outcomes.is_pinning(before, after, writer, classmate)
    :unpin(classmate) => outcomes.is_unpinning(before, after, classmate)
    :forbid(one, other) => outcomes.is_forbidding(before, after, one, other)
    :allow(one, other) => outcomes.is_allowing(before, after, one, other)
    :withdraw(writer) => outcomes.is_withdrawal(before, after, writer)
    :reinstate(writer) =>
      outcomes.is_return(before, after, writer) and outcomes.returns_by_need(before, after, writer)
    :raise_offer(writer) => outcomes.is_raising(before, after, writer)
    :lower_offer(writer) => outcomes.is_lowering(before, after, writer)
    :share_afresh => outcomes.is_fresh_sharing(before, after)
  }
}

// Why this change can't be made, if it can't.
pub fn Change.refusal(self, plan: Plan) -> Text? {
  claim (result is not none)
    == (self is :pin(writer, classmate) and not outcomes.may_pin(plan.ledger, writer, classmate))

  :pin(writer, classmate) = self else return none
  if plan.can_pin(writer, classmate) { return none }

  name = plan.ledger.name(writer)
  if plan.ledger.may_write(writer, classmate) {
    "All of {name}'s letters are pinned. Unpin one, or raise the offer."
  } else if writer == classmate {
    "Nobody writes their own letter."
  } else {
    "{name} isn't to write to {plan.ledger.name(classmate)}."
  }
}

// The classmates whose writer differs between two sharings of one class.
pub fn moved(before: Ledger, after: Ledger) -> List<Id> {
  claim every id: Id {
    result.has(id) == (id < before.size() and before.writers[id] != after.writers[id])
  }

  before.ids().filter(id => before.writers[id] != after.writers[id])
}

// Says what was done, and who else moved because of it.
pub fn Change.report(self, before: Ledger, after: Ledger) -> Text {
  others = moved(before, after).filter(id => not (self is :pin(_, pinned) and pinned == id))
  ([@headline(after)] + describe_moves(after, others)).join(" ")
}

fn Change.headline(self, after: Ledger) -> Text {
  match self {
    :pin(writer, classmate) => "{after.name(classmate)} is pinned to {after.name(writer)}."
    :unpin(classmate) => "{after.name(classmate)} is no longer pinned."
    :forbid(_, _) => "Quietly noted."
    :allow(_, _) => "That pair is allowed again."
    :withdraw(writer) => "{after.name(writer)} has withdrawn."
    :reinstate(writer) => "{after.name(writer)} is writing again."
    :raise_offer(writer) | :lower_offer(writer) =>
      "{after.name(writer)} offers {after.people[writer].offer.with_noun("letter", "letters")}."
    :share_afresh => "Shared out afresh."
  }
}

fn describe_moves(after: Ledger, names: [Id]) -> List<Text> {
  if names.size <= 2 { return names.map(id => describe_move(after, id)) }

  unplaced = names.count(id => after.writers[id] is none)
  placed = names.size - unplaced
  var sentences = List<Text>()
  if placed > 0 {
    sentences.push("{placed.with_noun("name has", "names have")} a new writer.")
  }

  if unplaced > 0 {
    sentences.push("{unplaced.with_noun("name is", "names are")} now unplaced.")
  }

  sentences
}

fn describe_move(after: Ledger, id: Id) -> Text {
  writer = after.writers[id] else return "{after.name(id)} is now unplaced."
  "{after.name(id)} goes to {after.name(writer)}."
}
