// What each of the officer's changes has to do, and what it has to leave alone. These are only for
// the proofs. They say which names move, and leave the choice of a new writer to the matching.
import ./ledger { Ledger }
import ./people { Id, Person, max_class_size }

// All of the writer's names move, and nobody else's does. Only the writer's own pins are released.
pub spec fn is_withdrawal(before: Ledger, after: Ledger, writer: Id) -> Bool {
  identical(after.people, before.people)
    and identical(after.forbidden, before.forbidden)
    and not after.is_writing(writer)
    and keeps_other_withdrawals(before, after, writer)
    and (if before.is_writing(writer) {
      remembers_names(before, after, writer)
    } else {
      identical(after.withdrawn, before.withdrawn)
    })
    and every id, entry in before.writers {
      (after.writers[id] != entry) == (entry == writer)
        and after.pinned.has(id) == (before.pinned.has(id) and entry != writer)
    }
}

pub spec fn remembers_names(before: Ledger, after: Ledger, writer: Id) -> Bool {
  after.withdrawn.get(writer) is some(names)
    and names.size == before.load(writer)
    and every id, entry in before.writers { names.has(id) == (entry == writer) }
}

// The writer gets back the names that they're owed, so long as their offer still covers those they
// had. No pin changes, and the only other names to move are unplaced ones.
pub spec fn is_return(before: Ledger, after: Ledger, writer: Id) -> Bool {
  identical(after.people, before.people)
    and identical(after.forbidden, before.forbidden)
    and identical(after.pinned, before.pinned)
    and not after.withdrawn.has(writer)
    and keeps_other_withdrawals(before, after, writer)
    and every id, entry in before.writers {
      is_left_alone = entry is none or after.writers[id] == entry
      if is_owed(before, writer, id) {
        after.writers[id] == writer or (is_left_alone and not offer_covers_names(before, writer))
      } else {
        is_left_alone
      }
    }
}

// The writer had this name when they withdrew, and it hasn't been pinned or forbidden since.
pub spec fn is_owed(ledger: Ledger, writer: Id, id: Id) -> Bool {
  ledger.withdrawn.get(writer) is some(names)
    and names.has(id)
    and id != writer
    and not ledger.pinned.has(id)
    and not ledger.is_forbidden(writer, id)
}

pub spec fn offer_covers_names(ledger: Ledger, writer: Id) -> Bool {
  if ledger.withdrawn.get(writer) is some(names) { names.size <= ledger.people[writer].offer }
}

// A name moves from one of the pair if it's the other's, even if it was pinned. The only other
// names to move are unplaced ones, which may take a letter that this frees.
pub spec fn is_forbidding(before: Ledger, after: Ledger, one: Id, other: Id) -> Bool {
  identical(after.people, before.people)
    and identical(after.withdrawn, before.withdrawn)
    and after.is_forbidden(one, other)
    and keeps_other_pairs(before, after, one, other)
    and every pair in before.forbidden { after.forbidden.has(pair) }
    and every id, entry in before.writers {
      is_parted = (id == one and entry == other) or (id == other and entry == one)
      now = after.writers[id]
      after.pinned.has(id) == (before.pinned.has(id) and not is_parted)
        and if entry is none {
          now is none or now == one or now == other
        } else {
          (now != entry) == is_parted
        }
    }
}

// Nobody moves, except that one of the pair who's unplaced may go to the other.
pub spec fn is_allowing(before: Ledger, after: Ledger, one: Id, other: Id) -> Bool {
  identical(after.people, before.people)
    and identical(after.pinned, before.pinned)
    and identical(after.withdrawn, before.withdrawn)
    and not after.is_forbidden(one, other)
    and keeps_other_pairs(before, after, one, other)
    and every id, entry in before.writers {
      now = after.writers[id]
      if now != entry {
        entry is none and ((id == one and now == other) or (id == other and now == one))
      }
    }
}

// The offer goes up by one, unless it's at its limit, and the writer may take in an unplaced name.
pub spec fn is_raising(before: Ledger, after: Ledger, writer: Id) -> Bool {
  changes_one_offer(before, after, writer)
    and after.people[writer].offer == min(before.people[writer].offer + 1, max_class_size)
    and every id, entry in before.writers {
      if after.writers[id] != entry { entry is none and after.writers[id] == writer }
    }
}

// Any name may move but a pinned one.
pub spec fn is_fresh_sharing(before: Ledger, after: Ledger) -> Bool {
  identical(after.people, before.people)
    and keeps_decisions(before, after)
    and every id in before.pinned { after.writers[id] == before.writers[id] }
}

spec fn changes_one_offer(before: Ledger, after: Ledger, writer: Id) -> Bool {
  keeps_decisions(before, after)
    and after.size() == before.size()
    and writer < before.size()
    and every id, person in before.people {
      now = after.people[id]
      identical(now, if id == writer { Person { ..person, offer: now.offer } } else { person })
    }
}

spec fn keeps_decisions(before: Ledger, after: Ledger) -> Bool {
  identical(after.pinned, before.pinned)
    and identical(after.forbidden, before.forbidden)
    and identical(after.withdrawn, before.withdrawn)
}

spec fn keeps_other_pairs(before: Ledger, after: Ledger, one: Id, other: Id) -> Bool {
  every pair: (Id, Id) {
    pair == (one, other)
      or pair == (other, one)
      or after.forbidden.has(pair) == before.forbidden.has(pair)
  }
}

spec fn keeps_other_withdrawals(before: Ledger, after: Ledger, writer: Id) -> Bool {
  every id: Id {
    id == writer or after.withdrawn.get(id) == before.withdrawn.get(id)
  }
}
