// Who gives way when a corrected roster keeps the present pairs, but lowers a writer's offer.
//
// This is one of two rules for who gives way. On the desk just one name has to go, so
// passing_on.stet can look at how the class would end up without each. A roster may cut many offers
// at once, so this rule goes by need, in three steps:
//
// 1. The writers keep their names in `keeping_order`, until their offers are full.
// 2. The matching finds other writers for the names that are left over, as far as it can.
// 3. `swap_by_need` returns each that's still unplaced to their writer, if another can give way.
//
// `revision.plan_for` takes them in turn.
import ./ledger { Ledger }
import ./matching
import ./outcomes { has_same_terms, is_last_in_need }
import ./people { Id }
import ./ties

// The pinned come first, and then the long-silent. Posted letters have been kept already.
pub fn keeping_order(before: Ledger) -> List<Id> {
  before.ids().sorted_by(id => (not before.pinned.has(id), not before.people[id].is_silent))
}

// Tries each of the unplaced with their earlier writer. Returns whether any name gave way, and so
// is now unplaced instead.
pub fn swap_by_need(edit ledger: Ledger, earlier: [Id?]) -> Bool {
  claim has_same_terms(old ledger, ledger)
  claim outcomes.keeps_posted(old ledger, ledger)
  claim result or identical(ledger, old ledger)

  with_room = ledger.writers_with_room()
  var has_swapped = false
  for classmate in ledger.names_of(none) {
    invariant outcomes.keeps_posted(old ledger, ledger)

    writer = earlier[classmate] else continue
    if swap_in(edit ledger, writer, classmate, with_room) { has_swapped = true }
  }

  has_swapped
}

// Gives a classmate to the writer, in place of the movable name who needs a letter least. That name
// has to need one less than the classmate, or as much and be free to go to a writer with room.
// Otherwise this does nothing, and returns false.
fn swap_in(edit ledger: Ledger, writer: Id, classmate: Id, with_room: [Id]) -> Bool {
  claim has_same_terms(old ledger, ledger)
  claim outcomes.loses_at_most_one(old ledger, ledger, writer)
  claim every id: Id { id == writer or ledger.load(id) == (old ledger).load(id) }
  claim if not result {
    identical(ledger, old ledger) and is_last_in_need(ledger, writer, classmate)
  }

  claim if result
      and (old ledger).writers[classmate] is none
      and ledger.may_write(writer, classmate) {
    ledger.writers[classmate] == writer and ledger.load(writer) == (old ledger).load(writer)
  }

  claim every id, entry in old ledger.writers {
    if id != classmate and ledger.writers[id] != entry {
      entry == writer and not ledger.is_fixed(id) and is_last_in_need(ledger, writer, id)
    }
  }

  people = ledger.people
  least = ledger.movable_names(writer).min_by(
    id => (
      matching.need(people[id]),
      not has_another_writer(ledger, with_room, id),
      ties.strength(people[writer], people[id]),
    )
  ) else return false
  gap = matching.need(people[classmate]) - matching.need(people[least])
  if gap < 0 or (gap == 0 and not has_another_writer(ledger, with_room, least)) { return false }

  ledger.release(least)
  ledger.try_place(writer, classmate)
  true
}

fn has_another_writer(ledger: Ledger, with_room: [Id], classmate: Id) -> Bool {
  with_room.any(writer => ledger.may_write(writer, classmate))
}
