// A change as a value, so that it can be previewed, made and reported by the same code.
import ./ledger { Ledger }
import ./people { Id }
import ./plan { Plan }

pub type Change = withdraw(writer: Id) | reinstate(writer: Id)

pub fn Change.applied_to(self, take plan: Plan) -> Plan {
  match self {
    :withdraw(writer) => plan.withdraw(writer)
    :reinstate(writer) => plan.reinstate(writer)
  }

  plan
}

// The classmates whose writer differs between two sharings of one class.
pub fn moved(before: Ledger, after: Ledger) -> List<Id> {
  claim every id: Id {
    result.has(id) == (id < before.size() and before.writers[id] != after.writers[id])
  }

  before.ids().filter(id => before.writers[id] != after.writers[id])
}

// Says what was done, and who else moved because of it.
pub fn Change.report(self, before: Ledger, after: Ledger) -> Text {
  others = moved(before, after)
  ([@headline(after)] + describe_moves(after, others)).join(" ")
}

fn Change.headline(self, after: Ledger) -> Text {
  match self {
    :withdraw(writer) => "{after.name(writer)} has withdrawn."
    :reinstate(writer) => "{after.name(writer)} is writing again."
  }
}

fn describe_moves(after: Ledger, names: [Id]) -> List<Text> {
  if names.size <= 2 { return names.map(id => describe_move(after, id)) }

  unplaced = names.count(id => after.writers[id] is none)
  placed = names.size - unplaced
  var sentences = List<Text>()
  if placed > 0 {
    sentences.push("{placed.with_noun("name has", "names have")} a new writer.")
  }

  if unplaced > 0 {
    sentences.push("{unplaced.with_noun("name is", "names are")} now unplaced.")
  }

  sentences
}

fn describe_move(after: Ledger, id: Id) -> Text {
  writer = after.writers[id] else return "{after.name(id)} is now unplaced."
  "{after.name(id)} goes to {after.name(writer)}."
}
