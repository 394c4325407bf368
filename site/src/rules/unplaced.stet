// Why a classmate has no writer.
import ./ledger { Ledger }
import ./people { Id }
import ./plan { Plan, is_overlooked }

const none_could_take = "No writer who could take them has a letter to spare."

pub table Reason  | text: Str {
  no_writers      | "There's no volunteer to write to them."
  all_forbidden   | none_could_take
  all_full        | "Every writer has all the letters they offered."
  spare_forbidden | none_could_take
  only_self       | "They're the only writer with a letter to spare."
}

// A volunteer may be watching wherever this text is shown.
claim every shown: Reason { not shown.text.contains("forbid") }

// This is only for the classmate's own dialog, where their forbidden pairs are on show anyway.
pub fn Reason.in_confidence(self) -> Str {
  match self {
    :all_forbidden => "Every writer is forbidden to write to them."
    :spare_forbidden => "The only writers with a letter to spare are forbidden to write to them."
    else => @text
  }
}

pub fn reason(plan: Plan, classmate: Id) -> Reason {
  require classmate < plan.ledger.size() and plan.ledger.writers[classmate] is none
  claim is_true(result, plan.ledger, classmate)
  claim every candidate: Reason {
    (result == candidate) == fits(candidate, plan.ledger, classmate)
  }

  ledger = plan.ledger
  prove not is_overlooked(ledger, classmate)
  prove every writer in 0..ledger.size() { not ledger.can_take(writer, classmate) }
  others = ledger.active_writers().filter(writer => writer != classmate)
  if others.is_empty() { return :no_writers }
  if others.all(writer => ledger.is_forbidden(writer, classmate)) { return :all_forbidden }

  // Nobody is overlooked, so only a forbidden writer can have room, and only theirs is counted.
  if others.any(writer => ledger.is_forbidden(writer, classmate) and ledger.spare(writer) > 0) {
    return :spare_forbidden
  }

  if ledger.spare(classmate) > 0 { :only_self } else { :all_full }
}

spec fn is_true(reason: Reason, ledger: Ledger, classmate: Id) -> Bool {
  every writer in 0..ledger.size() {
    if ledger.is_writing(writer) {
      is_full = ledger.load(writer) == ledger.people[writer].offer
      is_barred = writer == classmate or ledger.is_forbidden(writer, classmate)
      match reason {
        :no_writers => writer == classmate
        :all_forbidden => is_barred
        :all_full => is_full
        :spare_forbidden => is_full or is_barred
        :only_self => is_full or writer == classmate
      }
    }
  }
}

// Just one reason fits each case. None blames a forbidden pair or a spare letter unless there is
// one.
spec fn fits(reason: Reason, ledger: Ledger, classmate: Id) -> Bool {
  has_others = any id in 0..ledger.size() { id != classmate and ledger.is_writing(id) }
  has_allowed = any id in 0..ledger.size() { ledger.may_write(id, classmate) }
  others_have_room = any id in 0..ledger.size() { id != classmate and has_room(ledger, id) }
  match reason {
    :no_writers => not has_others
    :all_forbidden => has_others and not has_allowed
    :spare_forbidden => has_allowed and others_have_room
    :only_self => has_allowed and not others_have_room and has_room(ledger, classmate)
    :all_full => has_allowed and not others_have_room and not has_room(ledger, classmate)
  }
}

spec fn has_room(ledger: Ledger, writer: Id) -> Bool {
  ledger.is_writing(writer) and ledger.load(writer) < ledger.people[writer].offer
}
