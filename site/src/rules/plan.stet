// The changes that the officer can make. Each one frees as few names as it can, and then finds
// writers for them, so that pages which have been handed out stay nearly right.
//
// Which name a full writer gives up has two rules: passing_on.stet for a change on the desk, and
// cutting_back.stet for a corrected roster.
import json { Json }
import ./cutting_back
import ./ledger { Ledger }
import ./matching
import ./outcomes { has_same_terms, respects_need }
import ./passing_on { pass_on }
import ./people { Id, Offer, Person }

pub type Plan { pub readonly ledger: Ledger }
  claim is_settled(@ledger)

pub Plan is Json

// Whether someone is unplaced though a writer who may write to them has a letter to spare.
pub fn is_overlooked(ledger: Ledger, classmate: Id) -> Bool {
  ledger.writers.get(classmate) is some(none)
    and any writer in 0..ledger.size() { ledger.can_take(writer, classmate) }
}

fn is_settled(ledger: Ledger) -> Bool {
  every classmate in 0..ledger.size() { not is_overlooked(ledger, classmate) }
}

// The only difference is that some of the unplaced have gone to writers who had room for them.
spec fn only_fills(before: Ledger, after: Ledger) -> Bool {
  has_same_terms(before, after)
    and every writer in 0..before.size() { after.load(writer) >= before.load(writer) }
    and every id, entry in after.writers {
      if entry != before.writers[id] {
        before.writers[id] is none and entry is some(writer) and before.can_take(writer, id)
      }
    }
}

fn settle(edit ledger: Ledger, occasion: matching.Occasion) {
  claim is_settled(ledger) and only_fills(old ledger, ledger)

  for pair in matching.propose(ledger, occasion) {
    invariant only_fills(old ledger, ledger)

    ledger.try_place(pair.writer, pair.classmate)
  }

  // The matching isn't proved, so this pass makes sure that it has overlooked nobody.
  for classmate in 0..ledger.size() {
    invariant only_fills(old ledger, ledger)
    invariant every done in 0..classmate { not is_overlooked(ledger, done) }

    place_anywhere(edit ledger, classmate)
  }
}

fn place_anywhere(edit ledger: Ledger, classmate: Id) {
  require classmate < ledger.size()
  claim only_fills(old ledger, ledger) and not is_overlooked(ledger, classmate)
  claim every id in 0..ledger.size() {
    is_overlooked(old ledger, id) or not is_overlooked(ledger, id)
  }

  if ledger.writers[classmate] is not none { return }
  if first_with_room(ledger, classmate) is some(writer) { ledger.try_place(writer, classmate) }
}

fn first_with_room(ledger: Ledger, classmate: Id) -> Id? {
  for writer in 0..ledger.size() {
    if ledger.can_take(writer, classmate) { return writer }
  }

  none
}

// Keeps the pairs that the ledger has, and places the rest of the class.
pub fn Plan.new(take ledger: Ledger) -> Plan {
  claim has_same_terms(old ledger, result.ledger)
  claim outcomes.keeps_posted(old ledger, result.ledger)

  settle(edit ledger, :whole_class([]))
  Plan { ledger }
}

// Follows a corrected roster that keeps the present pairs. `earlier` has each classmate's writer
// before it.
pub fn Plan.put_need_first(edit self, earlier: [Id?]) {
  claim has_same_terms(old @ledger, @ledger)
  claim outcomes.keeps_posted(old @ledger, @ledger)

  if cutting_back.swap_by_need(edit @ledger, earlier) { settle(edit @ledger, :repair) }
}

// Matches the whole class again, apart from the pinned pairs and the posted letters.
pub fn Plan.share_afresh(edit self) {
  claim outcomes.is_fresh_sharing(old @ledger, @ledger)

  earlier = copy @ledger.writers
  for classmate in 0..@ledger.size() {
    if not @ledger.is_fixed(classmate) { @ledger.release(classmate) }
  }

  settle(edit @ledger, :whole_class(earlier))
}

// A successor takes over as many of the names as the rules allow, and the rest are shared out.
pub fn Plan.withdraw(edit self, writer: Id, successor: Id? = none) {
  claim outcomes.is_withdrawal(old @ledger, @ledger, writer)
  claim if successor is some(chosen) { outcomes.is_takeover(old @ledger, @ledger, writer, chosen) }

  @ledger.withdraw(writer)

  // A withdrawal makes no room, so those who were unplaced before it stay unplaced.
  prove every id, entry in old @ledger.writers {
    if entry is none { passing_on.has_no_writer_but(@ledger, id, none) }
  }

  spec freed = @ledger
  if successor is some(chosen) { take_over(edit @ledger, chosen) }
  settle(edit @ledger, :repair)
  prove only_fills(freed, @ledger)
}

fn take_over(edit ledger: Ledger, successor: Id) {
  claim only_fills(old ledger, ledger)
  claim every id, entry in old ledger.writers {
    ledger.writers[id] == entry or ledger.writers[id] == successor
  }

  claim every id, entry in ledger.writers {
    entry is not none or not ledger.can_take(successor, id)
  }

  // If there's room for only some, the matching picks them with the other writers in mind.
  for pair in matching.propose(ledger, :takeover(successor)) {
    if pair.writer == successor { ledger.try_place(successor, pair.classmate) }
  }

  // The matching isn't proved, so this pass makes sure that the successor has all they can take.
  for classmate in 0..ledger.size() { ledger.try_place(successor, classmate) }
}

// The writer gets back the names they had, unless one has been pinned, posted or forbidden since.
// If their offer has shrunk, they get those who need a letter most.
pub fn Plan.reinstate(edit self, writer: Id) {
  claim outcomes.is_return(old @ledger, @ledger, writer)
  claim outcomes.returns_by_need(old @ledger, @ledger, writer)

  withdrew_later = @ledger.withdrawn_after(writer)
  names = @ledger.reinstate(writer)
  hand_back(edit @ledger, writer, names)

  // Whoever withdrew later had only inherited these, and mustn't take them away again.
  @ledger.strike_off(withdrew_later, names.filter(id => @ledger.writers[id] == writer))
  settle(edit @ledger, :repair)
}

fn hand_back(edit ledger: Ledger, writer: Id, names: [Id]) {
  claim has_same_terms(old ledger, ledger)
  claim is_handed_back(old ledger, ledger, writer, names)
  claim fills_by_need(old ledger, ledger, writer, names)

  by_need = names.sorted_by(id => -matching.need(ledger.people[id]))
  for at, classmate in by_need {
    invariant has_same_terms(old ledger, ledger)
    invariant ledger.load(writer) <= (old ledger).load(writer) + at
    invariant is_handed_back(old ledger, ledger, writer, by_need[..at])
    invariant fills_by_need(old ledger, ledger, writer, by_need[..at])

    if ledger.is_fixed(classmate) or not ledger.can_take(writer, classmate) { continue }
    ledger.release(classmate)
    ledger.try_place(writer, classmate)
  }
}

spec fn is_handed_back(before: Ledger, after: Ledger, writer: Id, names: [Id]) -> Bool {
  every id, entry in before.writers {
    if names.has(id) and not before.is_fixed(id) and before.may_write(writer, id) {
      after.writers[id] == writer
        or (after.writers[id] == entry and names.size > before.spare(writer))
    } else {
      after.writers[id] == entry
    }
  }
}

// A name is only passed over once the offer is filled, by names who need a letter no less.
spec fn fills_by_need(before: Ledger, after: Ledger, writer: Id, names: [Id]) -> Bool {
  every id, person in before.people {
    is_due = names.has(id) and not before.is_fixed(id) and before.may_write(writer, id)
    if is_due and after.writers[id] != writer {
      after.spare(writer) == 0 and every other, entry in before.writers {
        after.writers[other] == entry
          or matching.need(before.people[other]) >= matching.need(person)
      }
    }
  }
}

// Whether a writer could be pinned to this classmate, if need be by giving up another name.
pub fn Plan.can_pin(self, writer: Id, classmate: Id) -> Bool {
  claim result == outcomes.may_pin(@ledger, writer, classmate)

  if @ledger.writers[classmate] == writer { return @ledger.is_writing(writer) }
  if @ledger.posted.has(classmate) { return false }
  @ledger.can_take(writer, classmate)
    or (@ledger.may_write(writer, classmate) and not @ledger.movable_names(writer).is_empty())
}

pub fn Plan.pin(edit self, writer: Id, classmate: Id) {
  claim outcomes.is_pinning(old @ledger, @ledger, writer, classmate)
  claim respects_need(old @ledger.writers, @ledger)
  claim outcomes.wastes_no_room(old @ledger.writers, @ledger)

  if not @can_pin(writer, classmate) { return }
  if @ledger.writers[classmate] == writer { return @ledger.pin(classmate) }
  @ledger.release(classmate)
  proof frees_one_letter(old self, @ledger, classmate)
  if @ledger.spare(writer) == 0 {
    pass_on(edit @ledger, writer, classmate)
    place_and_pin(edit @ledger, writer, classmate)
    prove every id, entry in @ledger.writers {
      if entry is none { passing_on.has_no_writer_but(@ledger, id, none) }
    }
  } else {
    place_and_pin(edit @ledger, writer, classmate)
    settle(edit @ledger, :repair)
  }
}

// Nobody was overlooked, so the unplaced can only have the letter that this classmate has left.
proof fn frees_one_letter(before: Plan, after: Ledger, classmate: Id) {
  require classmate < before.ledger.size() and after.size() == before.ledger.size()
  require identical(after.forbidden, before.ledger.forbidden)
  require every id, entry in after.writers { id == classmate or entry == before.ledger.writers[id] }
  require every writer: Id {
    after.spare(writer)
      == before.ledger.spare(writer)
        + (if before.ledger.writers[classmate] == writer { 1 } else { 0 })
  }

  claim every id, entry in before.ledger.writers {
    every writer: Id {
      if entry is none and after.can_take(writer, id) {
        before.ledger.writers[classmate] == writer and after.spare(writer) == 1
      }
    }
  }

  claim passing_on.has_one_letter_for_the_unplaced(after, classmate)
}

fn place_and_pin(edit ledger: Ledger, writer: Id, classmate: Id) {
  proved require ledger.writers.get(classmate) is some(none) and ledger.can_take(writer, classmate)
  claim identical(ledger.people, old ledger.people)
    and identical(ledger.forbidden, old ledger.forbidden)
    and identical(ledger.withdrawn, old ledger.withdrawn)
    and identical(ledger.posted, old ledger.posted)
  claim every id: Id {
    ledger.spare(id) == (old ledger).spare(id) - (if id == writer { 1 } else { 0 })
  }

  claim every id, entry in old ledger.writers {
    ledger.pinned.has(id) == (id == classmate or (old ledger).pinned.has(id))
      and ledger.writers[id] == if id == classmate { some(writer) } else { entry }
  }

  ledger.try_place(writer, classmate)
  ledger.pin(classmate)
}

pub fn Plan.unpin(edit self, classmate: Id) {
  claim outcomes.is_unpinning(old @ledger, @ledger, classmate)

  @ledger.unpin(classmate)
}

pub fn Plan.post(edit self, names: [Id]) {
  claim outcomes.is_posting(old @ledger, @ledger, names)

  for classmate in names { @ledger.post(classmate) }
}

pub fn Plan.unpost(edit self, classmate: Id) {
  claim outcomes.is_unposting(old @ledger, @ledger, classmate)

  if not @ledger.posted.has(classmate) { return }
  @ledger.unpost(classmate)
  prove every id in 0..@ledger.size() { id == classmate or not is_overlooked(@ledger, id) }
  if is_overlooked(@ledger, classmate) { settle(edit @ledger, :repair) }
}

pub fn Plan.forbid(edit self, one: Id, other: Id) {
  claim outcomes.is_forbidding(old @ledger, @ledger, one, other)

  if @ledger.has_written(one, other) or @ledger.has_written(other, one) { return }
  @ledger.forbid(one, other)
  settle(edit @ledger, :repair)
}

pub fn Plan.allow(edit self, one: Id, other: Id) {
  claim outcomes.is_allowing(old @ledger, @ledger, one, other)

  @ledger.allow(one, other)
  settle(edit @ledger, :repair)
}

pub fn Plan.raise_offer(edit self, writer: Id) {
  claim outcomes.is_raising(old @ledger, @ledger, writer)

  @ledger.set_offer(writer, Offer.of(@ledger.people[writer].offer + 1) else return)
  settle(edit @ledger, :repair)
}

// An offer can't drop below the writer's pins and posted letters, and one who'd write no letters
// withdraws instead.
pub fn Plan.can_lower_offer(self, writer: Id) -> Bool {
  claim result == outcomes.may_lower(@ledger, writer)

  offer = @ledger.people[writer].offer
  offer > 1 and (@ledger.load(writer) < offer or not @ledger.movable_names(writer).is_empty())
}

pub fn Plan.lower_offer(edit self, writer: Id) {
  claim outcomes.is_lowering(old @ledger, @ledger, writer)
  claim respects_need(old @ledger.writers, @ledger)
  claim outcomes.wastes_no_room(old @ledger.writers, @ledger)

  if not @can_lower_offer(writer) { return }
  offer = @ledger.people[writer].offer
  if @ledger.load(writer) == offer { pass_on(edit @ledger, writer, none) }
  @ledger.set_offer(writer, offer - 1)
}
