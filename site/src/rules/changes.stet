// A change as a value, so that it can be previewed and made by the same code. Its claims are what
// holds of every change on the desk. The wording is in messages.stet.
import ./ledger { Ledger }
import ./outcomes
import ./people { Id }
import ./plan { Plan }

pub type Change =
  | pin(writer: Id, classmate: Id)
  | unpin(classmate: Id)
  | post(classmate: Id)
  | post_all(writer: Id)
  | unpost(classmate: Id)
  | forbid(one: Id, other: Id)
  | allow(one: Id, other: Id)
  | withdraw(writer: Id, successor: Id?)
  | reinstate(writer: Id)
  | raise_offer(writer: Id)
  | lower_offer(writer: Id)
  | share_afresh

pub fn Change.applied_to(self, take plan: Plan) -> Plan {
  claim @is_carried_out(old plan.ledger, result.ledger)
  claim if self is :pin(_, _) | :lower_offer(_) {
    outcomes.respects_need(old plan.ledger.writers, result.ledger)
      and outcomes.wastes_no_room(old plan.ledger.writers, result.ledger)
  }

  // Two people who've been kept apart stay apart, until that very pair is allowed.
  claim every pair in old plan.ledger.forbidden {
    result.ledger.forbidden.has(pair)
      or self == :allow(pair.0, pair.1)
      or self == :allow(pair.1, pair.0)
  }

  // Nobody gets a second letter: a posted one stays with its writer until that very one is
  // unmarked.
  claim every id in old plan.ledger.posted {
    (result.ledger.posted.has(id) and result.ledger.writers[id] == (old plan).ledger.writers[id])
      or self == :unpost(id)
  }

  // No change makes room by dropping a classmate or by stretching an offer.
  claim result.ledger.size() == (old plan).ledger.size()
  claim every id, person in old plan.ledger.people {
    result.ledger.people[id].offer <= person.offer or self == :raise_offer(id)
  }

  // Doing a friend a favor never costs a writer one of their own names, or ties them to a new one.
  claim if self is :withdraw(writer, some(successor)) and successor != writer {
    every id, entry in old plan.ledger.writers {
      if entry == successor {
        result.ledger.writers[id] == successor
      } else if result.ledger.writers[id] == successor {
        not result.ledger.is_fixed(id)
      }
    }
  }

  match self {
    :pin(writer, classmate) => plan.pin(writer, classmate)
    :unpin(classmate) => plan.unpin(classmate)
    :post(classmate) => plan.post([classmate])
    :post_all(writer) => plan.post(plan.ledger.names_of(writer))
    :unpost(classmate) => plan.unpost(classmate)
    :forbid(one, other) => plan.forbid(one, other)
    :allow(one, other) => plan.allow(one, other)
    :withdraw(writer, successor) => plan.withdraw(writer, successor)
    :reinstate(writer) => plan.reinstate(writer)
    :raise_offer(writer) => plan.raise_offer(writer)
    :lower_offer(writer) => plan.lower_offer(writer)
    :share_afresh => plan.share_afresh()
  }

  plan
}

spec fn Change.is_carried_out(self, before: Ledger, after: Ledger) -> Bool {
  match self {
    :pin(writer, classmate) => outcomes.is_pinning(before, after, writer, classmate)
    :unpin(classmate) => outcomes.is_unpinning(before, after, classmate)
    :post(classmate) => outcomes.is_posting(before, after, [classmate])
    :post_all(writer) => outcomes.is_posting(before, after, before.names_of(writer))
    :unpost(classmate) => outcomes.is_unposting(before, after, classmate)
    :forbid(one, other) => outcomes.is_forbidding(before, after, one, other)
    :allow(one, other) => outcomes.is_allowing(before, after, one, other)
    :withdraw(writer, successor) => outcomes.is_withdrawal(before, after, writer)
      and if successor is some(chosen) { outcomes.is_takeover(before, after, writer, chosen) }
    :reinstate(writer) =>
      outcomes.is_return(before, after, writer) and outcomes.returns_by_need(before, after, writer)
    :raise_offer(writer) => outcomes.is_raising(before, after, writer)
    :lower_offer(writer) => outcomes.is_lowering(before, after, writer)
    :share_afresh => outcomes.is_fresh_sharing(before, after)
  }
}

pub type Refusal =
  | already_written(writer: Id, classmate: Id)
  | own_letter
  | not_allowed(writer: Id, classmate: Id)
  | all_pinned_or_posted(writer: Id)
  | all_pinned(writer: Id)

// Why this change can't be made, if it can't.
pub fn Change.refusal(self, plan: Plan) -> Refusal? {
  claim (result is none) == match self {
    :pin(writer, classmate) => outcomes.may_pin(plan.ledger, writer, classmate)
    :forbid(one, other) => outcomes.may_forbid(plan.ledger, one, other)
    else => true
  }

  ledger = plan.ledger
  match self {
    :pin(writer, id) if not plan.can_pin(writer, id) => why_not_pinned(ledger, writer, id)
    :forbid(one, other) if ledger.has_written(one, other) => :already_written(one, other)
    :forbid(one, other) if ledger.has_written(other, one) => :already_written(other, one)
    else => none
  }
}

fn why_not_pinned(ledger: Ledger, writer: Id, classmate: Id) -> Refusal {
  if ledger.posted.has(classmate) and ledger.writers[classmate] is some(sender) {
    :already_written(sender, classmate)
  } else if writer == classmate {
    :own_letter
  } else if not ledger.may_write(writer, classmate) {
    :not_allowed(writer, classmate)
  } else if ledger.posted_load(writer) > 0 {
    :all_pinned_or_posted(writer)
  } else {
    :all_pinned(writer)
  }
}

// The classmates whose writer differs between two sharings of one class.
pub fn moved(before: Ledger, after: Ledger) -> List<Id> {
  claim every id: Id {
    result.has(id) == (id < before.size() and before.writers[id] != after.writers[id])
  }

  before.ids().filter(id => before.writers[id] != after.writers[id])
}
