// What each of the officer's changes has to do, and what it has to leave alone. These are only for
// the proofs. They say which names move, and leave the choice of a new writer to the matching.
// A movable name is one that's neither pinned nor posted.
import ./ledger { Ledger }
import ./people { Id, Person, max_class_size }

// The writer's unposted names move, and no other does. Only the writer's own pins are released.
pub spec fn is_withdrawal(before: Ledger, after: Ledger, writer: Id) -> Bool {
  identical(after.people, before.people)
    and identical(after.forbidden, before.forbidden)
    and identical(after.posted, before.posted)
    and not after.is_writing(writer)
    and keeps_other_withdrawals(before, after, writer)
    and (if before.is_writing(writer) {
      remembers_names(before, after, writer)
    } else {
      identical(after.withdrawn, before.withdrawn)
    })
    and every id, entry in before.writers {
      (after.writers[id] != entry) == (entry == writer and not before.posted.has(id))
        and after.pinned.has(id) == (before.pinned.has(id) and entry != writer)
    }
}

// Each name that's passed on goes to the successor, unless the pair isn't allowed or the successor
// ends up with all the letters that they offered.
pub spec fn is_takeover(before: Ledger, after: Ledger, writer: Id, successor: Id) -> Bool {
  every id, entry in before.writers {
    is_passed_on = entry == writer and not before.posted.has(id)
    if is_passed_on and successor != writer and before.may_write(successor, id) {
      after.writers[id] == successor or after.load(successor) == before.people[successor].offer
    }
  }
}

spec fn remembers_names(before: Ledger, after: Ledger, writer: Id) -> Bool {
  after.withdrawn.get(writer) is some(names)
    and names.size == before.load(writer) - before.posted_load(writer)
    and every id, entry in before.writers {
      names.has(id) == (entry == writer and not before.posted.has(id))
    }
}

// The writer gets back the names that they're owed, so long as their offer still covers those they
// had. No pin changes, and the only other names to move are unplaced ones.
pub spec fn is_return(before: Ledger, after: Ledger, writer: Id) -> Bool {
  identical(after.people, before.people)
    and identical(after.forbidden, before.forbidden)
    and identical(after.pinned, before.pinned)
    and identical(after.posted, before.posted)
    and not after.withdrawn.has(writer)
    and only_strikes_off_returned(before, after, writer)
    and every id, entry in before.writers {
      is_left_alone = entry is none or after.writers[id] == entry
      if is_owed(before, writer, id) {
        after.writers[id] == writer or (is_left_alone and not offer_covers_names(before, writer))
      } else {
        is_left_alone
      }
    }
}

// A writer who isn't given a name that they're owed is full, of names who need a letter no less.
pub spec fn returns_by_need(before: Ledger, after: Ledger, writer: Id) -> Bool {
  every id, entry in after.writers {
    if is_owed(before, writer, id) and entry != writer {
      after.spare(writer) == 0 and is_last_in_need(after, writer, id)
    }
  }
}

// The others stay withdrawn, with the names they had, apart from any that this writer has got back.
spec fn only_strikes_off_returned(before: Ledger, after: Ledger, writer: Id) -> Bool {
  every other: Id {
    if other != writer and before.withdrawn.get(other) is some(names) {
      after.withdrawn.get(other) is some(left) and every id in 0..before.size() {
        if left.has(id) != names.has(id) {
          names.has(id)
            and after.writers[id] == writer
            and before.withdrawn.get(writer) is some(own)
            and own.has(id)
        }
      }
    } else {
      not after.withdrawn.has(other)
    }
  }
}

// The writer passed this name on, and it hasn't been pinned, posted or forbidden since.
spec fn is_owed(ledger: Ledger, writer: Id, id: Id) -> Bool {
  ledger.withdrawn.get(writer) is some(names)
    and names.has(id)
    and id != writer
    and not ledger.is_fixed(id)
    and not ledger.is_forbidden(writer, id)
}

spec fn offer_covers_names(ledger: Ledger, writer: Id) -> Bool {
  if ledger.withdrawn.get(writer) is some(names) {
    names.size + ledger.load(writer) <= ledger.people[writer].offer
  }
}

// A pin is refused only if the pair isn't allowed, another writer has posted the letter, or the
// writer's whole offer is pinned or posted to others.
pub spec fn may_pin(ledger: Ledger, writer: Id, classmate: Id) -> Bool {
  ledger.may_write(writer, classmate)
    and (ledger.writers.get(classmate) == some(some(writer))
      or (not ledger.posted.has(classmate) and has_free_letter(ledger, writer)))
}

// The classmate goes to the writer. A full writer passes on one movable name, and the letter that
// the classmate leaves may go to someone who's unplaced. No other name moves, and no pin is lost.
pub spec fn is_pinning(before: Ledger, after: Ledger, writer: Id, classmate: Id) -> Bool {
  if not may_pin(before, writer, classmate) { return identical(after, before) }
  former = before.writers.get(classmate) else return false
  needs_room = former != writer and before.spare(writer) == 0
  identical(after.people, before.people)
    and identical(after.forbidden, before.forbidden)
    and identical(after.withdrawn, before.withdrawn)
    and identical(after.posted, before.posted)
    and after.writers[classmate] == writer
    and loses_at_most_one(before, after, writer)
    and every id, entry in before.writers {
      after.pinned.has(id) == (id == classmate or before.pinned.has(id))
        and if id != classmate and after.writers[id] != entry {
          (entry == writer and needs_room and not before.is_fixed(id))
            or (entry is none and after.writers[id] == former)
        }
    }
}

pub spec fn is_unpinning(before: Ledger, after: Ledger, classmate: Id) -> Bool {
  identical(after.people, before.people)
    and identical(after.writers, before.writers)
    and identical(after.forbidden, before.forbidden)
    and identical(after.withdrawn, before.withdrawn)
    and identical(after.posted, before.posted)
    and every id: Id {
      after.pinned.has(id) == (id != classmate and before.pinned.has(id))
    }
}

// Those of the names that have a writer are marked, and nothing else changes.
pub spec fn is_posting(before: Ledger, after: Ledger, names: [Id]) -> Bool {
  identical(after.people, before.people)
    and identical(after.writers, before.writers)
    and identical(after.pinned, before.pinned)
    and identical(after.forbidden, before.forbidden)
    and identical(after.withdrawn, before.withdrawn)
    and every id, entry in before.writers {
      after.posted.has(id) == (before.posted.has(id) or (names.has(id) and entry is not none))
    }
}

// Nobody moves, except that a writer who has withdrawn passes the name on, and remembers it.
pub spec fn is_unposting(before: Ledger, after: Ledger, classmate: Id) -> Bool {
  identical(after.people, before.people)
    and identical(after.pinned, before.pinned)
    and identical(after.forbidden, before.forbidden)
    and (every id, entry in before.writers {
      after.posted.has(id) == (id != classmate and before.posted.has(id))
        and (id == classmate or after.writers[id] == entry)
    })
    and if before.writers.get(classmate) is some(some(writer)) and before.withdrawn.has(writer) {
      after.writers[classmate] != writer
        and keeps_other_withdrawals(before, after, writer)
        and after.withdrawn.get(writer) is some(names)
        and is_permutation(names, before.withdrawn[writer] + [classmate])
    } else {
      identical(after.writers, before.writers) and identical(after.withdrawn, before.withdrawn)
    }
}

pub spec fn may_forbid(ledger: Ledger, one: Id, other: Id) -> Bool {
  not ledger.has_written(one, other) and not ledger.has_written(other, one)
}

// A name moves from one of the pair if it's the other's, even if it was pinned. The only other
// names to move are unplaced ones, which may take a letter that this frees.
pub spec fn is_forbidding(before: Ledger, after: Ledger, one: Id, other: Id) -> Bool {
  if not may_forbid(before, one, other) { return identical(after, before) }
  identical(after.people, before.people)
    and identical(after.posted, before.posted)
    and identical(after.withdrawn, before.withdrawn)
    and after.is_forbidden(one, other)
    and keeps_other_pairs(before, after, one, other)
    and every pair in before.forbidden { after.forbidden.has(pair) }
    and every id, entry in before.writers {
      is_parted = (id == one and entry == other) or (id == other and entry == one)
      now = after.writers[id]
      after.pinned.has(id) == (before.pinned.has(id) and not is_parted)
        and if entry is none {
          now is none or now == one or now == other
        } else {
          (now != entry) == is_parted
        }
    }
}

// Nobody moves, except that one of the pair who's unplaced may go to the other.
pub spec fn is_allowing(before: Ledger, after: Ledger, one: Id, other: Id) -> Bool {
  identical(after.people, before.people)
    and identical(after.pinned, before.pinned)
    and identical(after.withdrawn, before.withdrawn)
    and identical(after.posted, before.posted)
    and not after.is_forbidden(one, other)
    and keeps_other_pairs(before, after, one, other)
    and every id, entry in before.writers {
      now = after.writers[id]
      if now != entry {
        entry is none and ((id == one and now == other) or (id == other and now == one))
      }
    }
}

// The offer goes up by one, unless it's at its limit, and the writer may take in an unplaced name.
pub spec fn is_raising(before: Ledger, after: Ledger, writer: Id) -> Bool {
  changes_one_offer(before, after, writer)
    and after.people[writer].offer == min(before.people[writer].offer + 1, max_class_size)
    and every id, entry in before.writers {
      if after.writers[id] != entry { entry is none and after.writers[id] == writer }
    }
}

pub spec fn may_lower(ledger: Ledger, writer: Id) -> Bool {
  has_free_letter(ledger, writer) and ledger.people[writer].offer > 1
}

// The offer goes down by one. A full writer passes on one movable name, and no other name moves.
pub spec fn is_lowering(before: Ledger, after: Ledger, writer: Id) -> Bool {
  if not may_lower(before, writer) { return identical(after, before) }
  changes_one_offer(before, after, writer)
    and after.people[writer].offer == before.people[writer].offer - 1
    and loses_at_most_one(before, after, writer)
    and every id, entry in before.writers {
      if after.writers[id] != entry {
        entry == writer and before.spare(writer) == 0 and not before.is_fixed(id)
      }
    }
}

// Any name may move but a pinned or posted one.
pub spec fn is_fresh_sharing(before: Ledger, after: Ledger) -> Bool {
  identical(after.people, before.people)
    and keeps_decisions(before, after)
    and every id, entry in before.writers { not before.is_fixed(id) or after.writers[id] == entry }
}

// Nobody has lost their letter while their former writer has a movable name who needs one less.
pub spec fn respects_need(earlier: [Id?], after: Ledger) -> Bool {
  every lost, former in earlier {
    if former is some(writer) and after.writers[lost] is none {
      is_last_in_need(after, writer, lost)
    }
  }
}

// Nobody has lost their letter while another writer has room for a movable name that their former
// writer has kept.
pub spec fn wastes_no_room(earlier: [Id?], after: Ledger) -> Bool {
  every lost, former in earlier {
    if former is some(writer) and after.writers[lost] is none {
      every kept, entry in after.writers {
        every heir: Id {
          if entry == writer and not after.is_fixed(kept) { not after.can_take(heir, kept) }
        }
      }
    }
  }
}

pub spec fn is_last_in_need(ledger: Ledger, writer: Id, classmate: Id) -> Bool {
  every kept, entry in ledger.writers {
    if entry == writer and not ledger.is_fixed(kept) {
      not needs_less(ledger.people[kept], ledger.people[classmate])
    }
  }
}

// The long-silent need a letter most, even if they volunteer, and other volunteers need one least.
spec fn needs_less(one: Person, other: Person) -> Bool {
  not one.is_silent and (other.is_silent or (one.offer > 0 and other.offer == 0))
}

// Part of the writer's offer is to spare, or goes to a name that's neither pinned nor posted.
spec fn has_free_letter(ledger: Ledger, writer: Id) -> Bool {
  person = ledger.people.get(writer) else return false
  ledger.load(writer) < person.offer
    or any id, entry in ledger.writers { entry == writer and not ledger.is_fixed(id) }
}

pub spec fn loses_at_most_one(before: Ledger, after: Ledger, writer: Id) -> Bool {
  after.size() == before.size() and every one in 0..before.size() {
    every other in 0..one {
      if before.writers[one] == writer and before.writers[other] == writer {
        after.writers[one] == writer or after.writers[other] == writer
      }
    }
  }
}

spec fn changes_one_offer(before: Ledger, after: Ledger, writer: Id) -> Bool {
  keeps_decisions(before, after)
    and after.size() == before.size()
    and writer < before.size()
    and every id, person in before.people {
      now = after.people[id]
      identical(now, if id == writer { Person { ..person, offer: now.offer } } else { person })
    }
}

// The people and the officer's instructions are the same in both.
pub spec fn has_same_terms(one: Ledger, other: Ledger) -> Bool {
  identical(one.people, other.people)
    and identical(one.pinned, other.pinned)
    and identical(one.forbidden, other.forbidden)
    and identical(one.withdrawn, other.withdrawn)
    and identical(one.posted, other.posted)
}

pub spec fn keeps_posted(before: Ledger, after: Ledger) -> Bool {
  every id in before.posted {
    after.posted.has(id) and after.writers.get(id) == before.writers.get(id)
  }
}

spec fn keeps_decisions(before: Ledger, after: Ledger) -> Bool {
  identical(after.pinned, before.pinned)
    and identical(after.forbidden, before.forbidden)
    and identical(after.withdrawn, before.withdrawn)
    and identical(after.posted, before.posted)
}

spec fn keeps_other_pairs(before: Ledger, after: Ledger, one: Id, other: Id) -> Bool {
  every pair: (Id, Id) {
    pair == (one, other)
      or pair == (other, one)
      or after.forbidden.has(pair) == before.forbidden.has(pair)
  }
}

spec fn keeps_other_withdrawals(before: Ledger, after: Ledger, writer: Id) -> Bool {
  every id: Id {
    id == writer or after.withdrawn.get(id) == before.withdrawn.get(id)
  }
}
