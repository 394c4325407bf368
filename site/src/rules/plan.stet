// The changes that the officer can make. Each one frees as few names as it can, and then finds
// writers for them, so that pages which have been handed out stay nearly right.
import json { Json }
import ./ledger { Ledger }
import ./matching
import ./people { Id, Offer, Person }

pub type Plan { pub readonly ledger: Ledger }
  claim is_settled(@ledger)

pub Plan is Json

// Whether someone is unplaced though a writer who may write to them has a letter to spare.
fn is_overlooked(ledger: Ledger, classmate: Id) -> Bool {
  ledger.writers[classmate] is none
    and any writer in 0..ledger.size() { ledger.can_take(writer, classmate) }
}

fn is_settled(ledger: Ledger) -> Bool {
  every classmate in 0..ledger.size() { not is_overlooked(ledger, classmate) }
}

// The people and the officer's instructions are the same in both.
pub spec fn has_same_terms(one: Ledger, other: Ledger) -> Bool {
  identical(one.people, other.people)
    and identical(one.pinned, other.pinned)
    and identical(one.forbidden, other.forbidden)
    and identical(one.withdrawn, other.withdrawn)
}

// The only difference is that some of the unplaced have gone to writers who had room for them.
spec fn only_fills(before: Ledger, after: Ledger) -> Bool {
  has_same_terms(before, after)
    and every writer in 0..before.size() { after.load(writer) >= before.load(writer) }
    and every id, entry in after.writers {
      if entry != before.writers[id] {
        before.writers[id] is none and entry is some(writer) and before.can_take(writer, id)
      }
    }
}

fn settle(edit ledger: Ledger, earlier: [Id?]) {
  claim is_settled(ledger) and only_fills(old ledger, ledger)

  for pair in matching.propose(ledger, earlier) {
    invariant only_fills(old ledger, ledger)

    ledger.try_place(pair.writer, pair.classmate)
  }

  // The matching isn't proved, so this pass makes sure that it has overlooked nobody.
  for classmate in 0..ledger.size() {
    invariant only_fills(old ledger, ledger)
    invariant every done in 0..classmate { not is_overlooked(ledger, done) }

    if ledger.writers[classmate] is not none { continue }
    if first_with_room(ledger, classmate) is some(writer) { ledger.try_place(writer, classmate) }
  }
}

fn first_with_room(ledger: Ledger, classmate: Id) -> Id? {
  for writer in 0..ledger.size() {
    if ledger.can_take(writer, classmate) { return writer }
  }

  none
}

// Keeps the pairs that the ledger has, and places the rest of the class.
pub fn Plan.new(take ledger: Ledger) -> Plan {
  claim has_same_terms(old ledger, result.ledger)

  settle(edit ledger, [])
  Plan { ledger }
}

// Matches the whole class again, apart from the pinned pairs.
pub fn Plan.share_afresh(edit self) {
  claim has_same_terms(old @ledger, @ledger)
  claim every id in @ledger.pinned { @ledger.writers[id] == (old @ledger).writers[id] }

  earlier = copy @ledger.writers
  for classmate in 0..@ledger.size() {
    if not @ledger.pinned.has(classmate) { @ledger.release(classmate) }
  }

  settle(edit @ledger, earlier)
}

pub fn Plan.withdraw(edit self, writer: Id) {
  // All of this writer's names move, and nobody else's does.
  claim every id, entry in old @ledger.writers {
    (@ledger.writers[id] != entry) == (entry == writer)
  }

  claim not @ledger.is_writing(writer)
  claim identical(@ledger.people, old @ledger.people)
  claim identical(@ledger.forbidden, old @ledger.forbidden)

  @ledger.withdraw(writer)
  settle(edit @ledger, [])
}

// The writer gets back the names they had, unless one has been pinned or forbidden since.
pub fn Plan.reinstate(edit self, writer: Id) {
  claim identical(@ledger.people, old @ledger.people)
  claim identical(@ledger.forbidden, old @ledger.forbidden)

  for classmate in @ledger.reinstate(writer) {
    if @ledger.pinned.has(classmate) or not @ledger.can_take(writer, classmate) { continue }
    @ledger.release(classmate)
    @ledger.try_place(writer, classmate)
  }

  settle(edit @ledger, [])
}
