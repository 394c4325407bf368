// The record of who writes to whom. Its claims are the rules that no change may break. It never
// chooses a writer, which is left to plan.stet.
import json { Json }
import ./people { Id, Offer, Person }

pub type Ledger {
  pub readonly people: List<Person>,
  // Each classmate's writer, or none if the classmate is unplaced.
  pub readonly writers: List<Id?>,
  // The classmates who are to stay with their present writer.
  pub readonly pinned: Set<Id> = Set(),
  pub readonly forbidden: Set<(Id, Id)> = Set(),
  // Each writer who has withdrawn, earliest first, with the names that they've passed on.
  pub readonly withdrawn: Map<Id, List<Id>> = Map(),
  // The classmates whose writer has already posted their letter.
  pub readonly posted: Set<Id> = Set(),
}
  // Every classmate has one writer or none.
  claim @writers.size == @people.size
  // A writer is another member of the class. One who has withdrawn has only posted letters, and no
  // pins.
  claim every classmate, entry in @writers {
    if entry is some(writer) {
      writer < @people.size
        and writer != classmate
        and (not @withdrawn.has(writer) or (@posted.has(classmate) and not @pinned.has(classmate)))
    }
  }
  // Nobody has more letters than they offered to write.
  // allow(slow-guard): a roster has at most a thousand people.
  claim every writer, person in @people { @writers.count(it => it == writer) <= person.offer }
  // Neither of a forbidden pair writes to the other.
  claim every pair in @forbidden {
    pair.0 < @people.size
      and pair.1 < @people.size
      and @writers[pair.0] != pair.1
      and @writers[pair.1] != pair.0
  }
  claim every classmate in @pinned { classmate < @people.size and @writers[classmate] is not none }
  claim every classmate in @posted { classmate < @people.size and @writers[classmate] is not none }
  claim every writer, names in @withdrawn {
    writer < @people.size and names.all(name => name < @people.size)
  }

pub Ledger is Json

pub fn Ledger.new(take people: List<Person>) -> Ledger {
  writers: List<Id?> = List.filled(people.size, none)
  Ledger { people, writers }
}

pub fn Ledger.size(self) -> Size { @people.size }

pub fn Ledger.name(self, id: Id) -> Str { @people[id].name }

pub fn Ledger.load(self, writer: Id) -> Size { @writers.count(it => it == writer) }

pub fn Ledger.is_writing(self, id: Id) -> Bool {
  id < @people.size and @people[id].offer > 0 and not @withdrawn.has(id)
}

pub fn Ledger.spare(self, writer: Id) -> Int {
  if @is_writing(writer) { @people[writer].offer - @load(writer) } else { 0 }
}

pub fn Ledger.is_forbidden(self, one: Id, other: Id) -> Bool {
  @forbidden.has((one, other)) or @forbidden.has((other, one))
}

// Whether the pair is allowed at all, however full the writer's page is.
pub fn Ledger.may_write(self, writer: Id, classmate: Id) -> Bool {
  @is_writing(writer) and writer != classmate and not @is_forbidden(writer, classmate)
}

pub fn Ledger.can_take(self, writer: Id, classmate: Id) -> Bool {
  @may_write(writer, classmate) and @spare(writer) > 0
}

pub fn Ledger.has_written(self, writer: Id, classmate: Id) -> Bool {
  @posted.has(classmate) and @writers[classmate] == writer
}

// Whether a name has to stay with its writer when room is needed, or the class is shared afresh.
pub fn Ledger.is_fixed(self, id: Id) -> Bool { @pinned.has(id) or @posted.has(id) }

// Both the code and its claims use the methods above, so a slip in one would change them together.
// This says what they have to mean, from the fields alone.
pub proof fn terms_keep_their_meaning(ledger: Ledger, writer: Id, classmate: Id) {
  require writer < ledger.people.size

  spec offer = ledger.people[writer].offer
  spec load = ledger.writers.count(it => it == writer)
  spec is_writing = offer >= 1 and ledger.withdrawn.get(writer) is none
  spec is_apart = any pair in ledger.forbidden {
    pair == (writer, classmate) or pair == (classmate, writer)
  }

  spec is_allowed = is_writing and writer != classmate and not is_apart
  claim ledger.size() == ledger.writers.size and ledger.load(writer) == load
  claim ledger.is_writing(writer) == is_writing
    and ledger.is_forbidden(writer, classmate) == is_apart
  claim ledger.spare(writer) == if is_writing { offer - load } else { 0 }
  claim ledger.may_write(writer, classmate) == is_allowed
  claim ledger.can_take(writer, classmate) == (is_allowed and load < offer)
  claim ledger.has_written(writer, classmate)
    == any id in ledger.posted { id == classmate and ledger.writers[id] == writer }
  claim ledger.is_fixed(classmate) == (ledger.pinned.has(classmate) or ledger.posted.has(classmate))
}

pub fn Ledger.ids(self) -> List<Id> { List.filled_by(@people.size, id => id) }

pub fn Ledger.active_writers(self) -> List<Id> { @ids().filter(id => @is_writing(id)) }

pub fn Ledger.writers_with_room(self) -> List<Id> {
  claim every id: Id { result.has(id) == (@spare(id) > 0) }

  @active_writers().filter(writer => @spare(writer) > 0)
}

// The classmates that a writer has, or for none, those who are unplaced.
pub fn Ledger.names_of(self, writer: Id?) -> List<Id> {
  claim every id: Id {
    result.has(id) == (id < @people.size and @writers[id] == writer)
  }

  claim every i in 1..result.size { result[i - 1] < result[i] }
  claim result.size == @writers.count(it => it == writer)

  var names = List<Id>()
  for classmate, entry in @writers {
    if entry == writer { names.push(classmate) }
  }

  names
}

pub fn Ledger.movable_names(self, writer: Id) -> List<Id> {
  @names_of(writer).filter(id => not @is_fixed(id))
}

pub fn Ledger.unposted_names(self, writer: Id) -> List<Id> {
  claim result.size == @load(writer) - @posted_load(writer)
  claim every id: Id {
    result.has(id) == (id < @people.size and @writers[id] == writer and not @posted.has(id))
  }

  @names_of(writer).filter(id => not @posted.has(id))
}

// Those who could be asked to take over, if this writer has any name to pass on.
pub fn Ledger.possible_successors(self, writer: Id) -> List<Id> {
  spec has_names = any id, entry in @writers { entry == writer and not @posted.has(id) }
  claim every id: Id {
    result.has(id) == (has_names and id != writer and @is_writing(id))
  }

  if @unposted_names(writer).is_empty() { return [] }
  @active_writers().filter(id => id != writer)
}

pub fn Ledger.posted_load(self, writer: Id) -> Size {
  @names_of(writer).count(id => @posted.has(id))
}

pub fn Ledger.silent_load(self, writer: Id) -> Size {
  @names_of(writer).count(id => @people[id].is_silent)
}

// Gives an unplaced classmate to this writer if the rules allow it, and otherwise does nothing.
pub fn Ledger.try_place(edit self, writer: Id, classmate: Id) {
  if @writers[classmate] is none and @can_take(writer, classmate) { @writers[classmate] = writer }
}

pub fn Ledger.release(edit self, classmate: Id) {
  proved require not @posted.has(classmate)

  @unpin(classmate)
  @writers[classmate] = none
}

pub fn Ledger.pin(edit self, classmate: Id) {
  writer = @writers[classmate] else return
  if not @withdrawn.has(writer) { _ = @pinned.add(classmate) }
}

pub fn Ledger.unpin(edit self, classmate: Id) { _ = @pinned.swap_remove(classmate) }

pub fn Ledger.post(edit self, classmate: Id) {
  if @writers[classmate] is not none { _ = @posted.add(classmate) }
}

// A writer who has withdrawn gives the name up, and will come back to it.
pub fn Ledger.unpost(edit self, classmate: Id) {
  _ = @posted.swap_remove(classmate)
  writer = @writers[classmate] else return
  edit names = @withdrawn.get(writer) else return
  names.push(classmate)
  names.sort()
  @writers[classmate] = none
}

// This overrides a pin.
pub fn Ledger.forbid(edit self, one: Id, other: Id) {
  proved require not @has_written(one, other) and not @has_written(other, one)
  claim @is_forbidden(one, other) and every pair in old @forbidden { @forbidden.has(pair) }

  if @writers[one] == other { @release(one) }
  if @writers[other] == one { @release(other) }
  if not @is_forbidden(one, other) { _ = @forbidden.add((one, other)) }
}

pub fn Ledger.allow(edit self, one: Id, other: Id) {
  _ = @forbidden.swap_remove((one, other))
  _ = @forbidden.swap_remove((other, one))
}

pub fn Ledger.withdraw(edit self, writer: Id) {
  claim identical(@people, old @people) and identical(@forbidden, old @forbidden)
  claim identical(@posted, old @posted)
  claim every id, entry in old @writers {
    @writers[id] == if entry == writer and not @posted.has(id) { none } else { entry }
  }

  claim every id: Id {
    @is_writing(id) == (id != writer and (old self).is_writing(id))
  }

  claim every id: Id { id == writer or @load(id) == (old self).load(id) }
  claim every id, entry in old @writers {
    @pinned.has(id) == ((old @pinned).has(id) and entry != writer)
  }

  claim every id: Id {
    id == writer or @withdrawn.get(id) == (old @withdrawn).get(id)
  }

  claim if (old self).is_writing(writer) {
    @withdrawn.get(writer) == (old self).unposted_names(writer)
  } else {
    identical(self, old self)
  }

  if not @is_writing(writer) { return }
  names = @unposted_names(writer)
  for classmate in 0..@people.size {
    invariant every id: Id { id == writer or @load(id) == (old self).load(id) }
    invariant every id, entry in old @writers {
      is_done = id < classmate and entry == writer
      @pinned.has(id) == ((old @pinned).has(id) and not is_done)
        and @writers[id] == if is_done and not @posted.has(id) { none } else { entry }
    }

    if @writers[classmate] != writer { continue }
    if @posted.has(classmate) { @unpin(classmate) } else { @release(classmate) }
  }

  @withdrawn[writer] = names
}

// Records a withdrawal that was made under an earlier roster, if the writer is still a volunteer.
pub fn Ledger.restore_withdrawal(edit self, writer: Id, names: [Id]) {
  @withdraw(writer)
  if @withdrawn.has(writer) { @withdrawn[writer] = @ids().filter(id => names.has(id)) }
}

pub fn Ledger.withdrawn_after(self, writer: Id) -> List<Id> {
  position = @withdrawn.position(writer) else return []
  @withdrawn.keys()[position + 1..]
}

// Returns the names that the writer passed on.
pub fn Ledger.reinstate(edit self, writer: Id) -> List<Id> {
  claim every id: Id {
    @withdrawn.get(id) == if id == writer { none } else { (old @withdrawn).get(id) }
  }

  names: List<Id> = @withdrawn.get(writer) else []
  @withdrawn.retain((id, _) => id != writer)
  names
}

// These withdrawn writers will no longer come back to these names.
pub fn Ledger.strike_off(edit self, writers: [Id], names: [Id]) {
  claim identical(self, Ledger { ..old self, withdrawn: @withdrawn })
  claim loses_only(old @withdrawn, @withdrawn, names)

  for writer in writers {
    invariant loses_only(old @withdrawn, @withdrawn, names)

    remembered = @withdrawn.get(writer) else continue
    @withdrawn[writer] = remembered.filter(name => not names.has(name))
  }
}

spec fn loses_only(before: Map<Id, List<Id>>, after: Map<Id, List<Id>>, names: [Id]) -> Bool {
  every writer: Id {
    after.has(writer) == before.has(writer) and every id: Id {
      if before.has(writer) and after[writer].has(id) != before[writer].has(id) {
        before[writer].has(id) and names.has(id)
      }
    }
  }
}

pub fn Ledger.set_offer(edit self, writer: Id, offer: Offer) {
  proved require @load(writer) <= offer

  @people[writer].offer = offer
}
