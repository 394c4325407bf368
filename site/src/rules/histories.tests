// Generated sessions at the desk, which leave a class of six with pins, posted letters,
// forbidden pairs and withdrawals.
import ./changes { Change }
import ./ledger { Ledger }
import ./people { Person }
import ./plan { Plan }

pub type Member = Int where 0 <= it <= 5

pub type Step =
  | pin(Member, Member)
  | unpin(Member)
  | post(Member)
  | post_all(Member)
  | unpost(Member)
  | forbid(Member, Member)
  | allow(Member, Member)
  | withdraw(Member)
  | hand_over(Member, successor: Member)
  | reinstate(Member)
  | raise(Member)
  | lower(Member)
  | share_afresh

pub fn Step.change(self) -> Change {
  match self {
    :pin(writer, id) => :pin(writer, id)
    :unpin(id) => :unpin(id)
    :post(id) => :post(id)
    :post_all(writer) => :post_all(writer)
    :unpost(id) => :unpost(id)
    :forbid(one, other) => :forbid(one, other)
    :allow(one, other) => :allow(one, other)
    :withdraw(writer) => :withdraw(writer, none)
    :hand_over(writer, successor) => :withdraw(writer, successor)
    :reinstate(writer) => :reinstate(writer)
    :raise(writer) => :raise_offer(writer)
    :lower(writer) => :lower_offer(writer)
    :share_afresh => :share_afresh
  }
}

pub fn played(people: [Person], steps: [Step]) -> Plan {
  var plan = Plan(Ledger(people))
  for step in steps { plan = step.change().applied_to(plan) }
  plan
}
