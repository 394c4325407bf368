// What each of the officer's changes has to do, and what it has to leave alone. These are only for
// the proofs. They say which names move, and leave the choice of a new writer to the matching.
import ./ledger { Ledger }
import ./people { Id }

// All of the writer's names move, and nobody else's does. Only the writer's own pins are released.
pub spec fn is_withdrawal(before: Ledger, after: Ledger, writer: Id) -> Bool {
  identical(after.people, before.people)
    and identical(after.forbidden, before.forbidden)
    and not after.is_writing(writer)
    and keeps_other_withdrawals(before, after, writer)
    and (if before.is_writing(writer) {
      remembers_names(before, after, writer)
    } else {
      identical(after.withdrawn, before.withdrawn)
    })
    and every id, entry in before.writers {
      (after.writers[id] != entry) == (entry == writer)
        and after.pinned.has(id) == (before.pinned.has(id) and entry != writer)
    }
}

pub spec fn remembers_names(before: Ledger, after: Ledger, writer: Id) -> Bool {
  after.withdrawn.get(writer) is some(names)
    and names.size == before.load(writer)
    and every id, entry in before.writers { names.has(id) == (entry == writer) }
}

// The writer gets back the names that they're owed, so long as their offer still covers those they
// had. No pin changes, and the only other names to move are unplaced ones.
pub spec fn is_return(before: Ledger, after: Ledger, writer: Id) -> Bool {
  identical(after.people, before.people)
    and identical(after.forbidden, before.forbidden)
    and identical(after.pinned, before.pinned)
    and not after.withdrawn.has(writer)
    and keeps_other_withdrawals(before, after, writer)
    and every id, entry in before.writers {
      is_left_alone = entry is none or after.writers[id] == entry
      if is_owed(before, writer, id) {
        after.writers[id] == writer or (is_left_alone and not offer_covers_names(before, writer))
      } else {
        is_left_alone
      }
    }
}

// The writer had this name when they withdrew, and it hasn't been pinned or forbidden since.
pub spec fn is_owed(ledger: Ledger, writer: Id, id: Id) -> Bool {
  ledger.withdrawn.get(writer) is some(names)
    and names.has(id)
    and id != writer
    and not ledger.pinned.has(id)
    and not ledger.is_forbidden(writer, id)
}

pub spec fn offer_covers_names(ledger: Ledger, writer: Id) -> Bool {
  if ledger.withdrawn.get(writer) is some(names) { names.size <= ledger.people[writer].offer }
}

spec fn keeps_other_withdrawals(before: Ledger, after: Ledger, writer: Id) -> Bool {
  every id: Id {
    id == writer or after.withdrawn.get(id) == before.withdrawn.get(id)
  }
}
