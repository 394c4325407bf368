// Who gives way on the desk, when a full writer gets a pin or offers one letter fewer. The name is
// chosen by how the class would end up. A corrected roster has another rule, in cutting_back.stet.
//
// Running the matching once for each name would be too slow, and there's no need. Only two people
// can move: that name, and one of the unplaced, to the letter that a pin has freed.
import ./ledger { Ledger }
import ./matching { Pair, Prices, need }
import ./outcomes { has_same_terms, respects_need }
import ./people { Id }

// What comes of giving up one name.
data Choice {
  name: Id,
  heir: Id?,
  // Someone who was unplaced, and gets the letter that the pin has freed.
  newcomer: Pair?,
  // Either the name, or whoever would have had the letter that the name takes. Everyone else who's
  // unplaced is so whichever name is chosen.
  left_out: Id?,
}

// A full writer gives up one name, for a classmate who's being pinned or else for a lowered offer.
// That classmate has already left their former writer.
pub fn pass_on(edit ledger: Ledger, writer: Id, pinned: Id?) {
  proved require ledger.spare(writer) == 0
  proved require has_one_letter_for_the_unplaced(ledger, pinned)
  claim has_same_terms(old ledger, ledger)
  claim ledger.load(writer) == (old ledger).load(writer) - 1
  claim outcomes.loses_at_most_one(old ledger, ledger, writer)
  claim respects_need(old ledger.writers, ledger)
  claim every id, entry in old ledger.writers {
    if ledger.writers[id] != entry {
      (entry == writer and not ledger.is_fixed(id))
        or (entry is none
          and id != pinned
          and ledger.writers[id] is some(heir)
          and (old ledger).can_take(heir, id))
    }
  }

  claim every id, entry in ledger.writers {
    if entry is none and id != pinned { has_no_writer_but(ledger, id, writer) }
  }

  claim every lost, former in old ledger.writers {
    every kept, entry in ledger.writers {
      if former == writer
          and ledger.writers[lost] is none
          and entry == writer
          and not ledger.is_fixed(kept) {
        has_no_writer_but(ledger, kept, writer)
      }
    }
  }

  choice = choose(ledger, writer, pinned) else panic("the writer has a name that can move")
  carry_out(edit ledger, choice)
}

fn carry_out(edit ledger: Ledger, choice: Choice) {
  proved require choice.is_allowed(ledger)
  claim has_same_terms(old ledger, ledger)
  claim every id, entry in old ledger.writers {
    ledger.writers[id]
      == if id == choice.name {
        choice.heir
      } else if choice.newcomer?.classmate == id {
        choice.newcomer?.writer
      } else {
        entry
      }
  }

  claim every id: Id {
    gained = if choice.heir == id or choice.newcomer?.writer == id { 1 } else { 0 }
    lost = if (old ledger).writers[choice.name] == id { 1 } else { 0 }
    ledger.load(id) == (old ledger).load(id) + gained - lost
  }

  ledger.release(choice.name)
  if choice.heir is some(heir) { ledger.try_place(heir, choice.name) }
  if choice.newcomer is some(pair) { ledger.try_place(pair.writer, pair.classmate) }
}

fn choose(ledger: Ledger, writer: Id, pinned: Id?) -> Choice? {
  proved require has_one_letter_for_the_unplaced(ledger, pinned)
  claim (result is none) == ledger.movable_names(writer).is_empty()
  claim if result is some(choice) {
    choice.is_allowed(ledger) and ledger.writers[choice.name] == writer
  }

  // If any of the unplaced could have had a letter, it's taken.
  claim if result is some(choice) {
    all_wait_for(ledger, pinned, choice.newcomer?.writer)
      or all_wait_for(ledger, pinned, choice.heir)
  }

  claim if result is some(choice) and choice.heir is none {
    outcomes.is_last_in_need(ledger, writer, choice.name)
  }

  claim if result is some(choice) and choice.heir is none {
    every kept, entry in ledger.writers {
      if entry == writer and not ledger.is_fixed(kept) {
        has_no_writer_but(ledger, kept, choice.newcomer?.writer)
      }
    }
  }

  with_room = ledger.writers_with_room()
  prices = Prices(ledger)
  waiting = first_in_line(ledger, prices, with_room, pinned)
  wants_silent = pinned is some(id) and ledger.people[id].is_silent
  names = ledger.movable_names(writer)
  choices = names.map(name => foresee(ledger, prices, with_room, waiting, name))
  prove every choice in choices {
    choice.follows_from(ledger, waiting) and names.has(choice.name)
  }

  prove every kept, entry in ledger.writers {
    if entry == writer and not ledger.is_fixed(kept) {
      any choice in choices { choice.name == kept }
    }
  }

  best_of(ledger, choices, writer, wants_silent)
}

// The fewest unplaced, then like for like, then the fewest strangers, and then the most points.
fn best_of(ledger: Ledger, choices: [Choice], writer: Id, wants_silent: Bool) -> Choice? {
  claim if result is some(best) { choices.has(best) } else { choices.is_empty() }
  claim if result is some(best) and best.left_out is some(id) {
    every choice in choices {
      choice.left_out is some(other)
        and other < ledger.size()
        and id < ledger.size()
        and need(ledger.people[other]) >= need(ledger.people[id])
    }
  }

  choices.min_by(
    choice => (
      choice.unmet_need(ledger),
      ledger.people[choice.name].is_silent != wants_silent,
      choice.loss_of_ties(ledger, writer),
    )
  )
}

// Of the unplaced, the one whom a repair would give a freed letter to.
fn first_in_line(ledger: Ledger, prices: Prices, with_room: [Id], pinned: Id?) -> Pair? {
  proved require are_those_with_room(ledger, with_room)
  proved require has_one_letter_for_the_unplaced(ledger, pinned)
  claim all_wait_for(ledger, pinned, result?.writer)
  claim if result is some(Pair { writer, classmate }) {
    is_waiting(ledger, pinned, classmate) and ledger.can_take(writer, classmate)
  }

  unplaced = ledger.names_of(none).filter(id => id != pinned)
  writer = try with_room.first_where(heir => unplaced.any(id => ledger.may_write(heir, id)))
  classmate = try unplaced
    .filter(id => ledger.may_write(writer, id))
    .min_by(id => place_in_line(ledger, prices, writer, id))
  Pair { writer, classmate }
}

fn place_in_line(ledger: Ledger, prices: Prices, writer: Id, classmate: Id) -> (Int, Int, Id) {
  (-need(ledger.people[classmate]), prices.of(ledger, writer, classmate), classmate)
}

// A repair places as many as it can, so the name only competes with whoever is waiting if it has
// nowhere else to go.
fn foresee(ledger: Ledger, prices: Prices, with_room: [Id], waiting: Pair?, name: Id) -> Choice {
  proved require are_those_with_room(ledger, with_room)
  claim result.name == name and result.follows_from(ledger, waiting)

  heir = with_room
    .filter(id => ledger.may_write(id, name) and id != waiting?.writer)
    .min_by(id => prices.of(ledger, id, name))
  if heir is not none {
    return Choice { name, heir, newcomer: waiting, left_out: none }
  }

  if waiting is some(Pair { writer, classmate })
      and ledger.may_write(writer, name)
      and place_in_line(ledger, prices, writer, name)
        < place_in_line(ledger, prices, writer, classmate) {
    return Choice { name, heir: writer, newcomer: none, left_out: classmate }
  }

  Choice { name, heir: none, newcomer: waiting, left_out: name }
}

fn Choice.unmet_need(self, ledger: Ledger) -> (Bool, Int) {
  if @left_out is some(id) { (true, need(ledger.people[id])) } else { (false, 0) }
}

// How many more strangers the class would have, and how many fewer points.
fn Choice.loss_of_ties(self, ledger: Ledger, writer: Id) -> (Int, Int) {
  lost = matching.closeness(ledger.people[writer], ledger.people[@name])
  var strangers = -lost.strangers, points = lost.points
  for made in [@heir.map(heir => Pair { writer: heir, classmate: @name }), @newcomer] {
    pair = made else continue
    gained = matching.closeness(ledger.people[pair.writer], ledger.people[pair.classmate])
    strangers += gained.strangers
    points -= gained.points
  }

  (strangers, points)
}

spec fn are_those_with_room(ledger: Ledger, with_room: [Id]) -> Bool {
  every id: Id { with_room.has(id) == (ledger.spare(id) > 0) }
}

spec fn is_waiting(ledger: Ledger, pinned: Id?, id: Id) -> Bool {
  ledger.writers.get(id) is some(none) and id != pinned
}

pub spec fn has_no_writer_but(ledger: Ledger, classmate: Id, only: Id?) -> Bool {
  every writer: Id {
    if ledger.can_take(writer, classmate) { only == writer }
  }
}

// At most one writer could take anyone who's waiting, and has just one letter to spare.
pub spec fn has_one_letter_for_the_unplaced(ledger: Ledger, pinned: Id?) -> Bool {
  every id: Id {
    every writer: Id {
      if is_waiting(ledger, pinned, id) and ledger.can_take(writer, id) {
        ledger.spare(writer) == 1 and all_wait_for(ledger, pinned, writer)
      }
    }
  }
}

spec fn all_wait_for(ledger: Ledger, pinned: Id?, writer: Id?) -> Bool {
  every id: Id {
    if is_waiting(ledger, pinned, id) { has_no_writer_but(ledger, id, writer) }
  }
}

spec fn Choice.is_allowed(self, ledger: Ledger) -> Bool {
  @name < ledger.size()
    and not ledger.is_fixed(@name)
    and ledger.writers[@name] is not none
    and (if @heir is some(heir) { ledger.can_take(heir, @name) })
    and if @newcomer is some(Pair { writer, classmate }) {
      ledger.writers.get(classmate) is some(none)
        and ledger.can_take(writer, classmate)
        and @heir != writer
    }
}

// Someone is left out only if the name has nowhere else to go, and it's whoever was waiting only if
// they need a letter no more than the name does.
spec fn Choice.follows_from(self, ledger: Ledger, waiting: Pair?) -> Bool {
  if @left_out is some(id) {
    has_no_writer_but(ledger, @name, waiting?.writer)
      and if @heir is some(writer) {
        @newcomer is none
          and waiting == Pair { writer, classmate: id }
          and ledger.may_write(writer, @name)
          and id < ledger.size()
          and @name < ledger.size()
          and need(ledger.people[@name]) >= need(ledger.people[id])
      } else {
        @newcomer == waiting and id == @name
      }
  } else {
    @newcomer == waiting
      and @heir != waiting?.writer
      and @heir is some(heir)
      and ledger.can_take(heir, @name)
  }
}
