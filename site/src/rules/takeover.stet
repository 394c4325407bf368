// The note in a withdrawal's dialog, about a writer who takes over.
import ./ledger { Ledger }
import ./people { Id }

// Says so if the successor doesn't get every name. It doesn't mention a forbidden pair, since the
// two volunteers may well be watching.
pub fn shortfall(before: Ledger, after: Ledger, writer: Id, successor: Id) -> Text? {
  names = before.unposted_names(writer)
  taken = names.count(id => after.writers[id] == successor)
  if taken == names.size { return none }

  var text: Text = if taken == 0 {
    "{before.name(successor)} can't take any"
  } else {
    "{before.name(successor)} can take only {taken} of the {names.size} names"
  }

  if names.all(id => after.writers[id] is not none) {
    text.add(", so the {if taken == 0 { "names" } else { "rest" }} are shared out")
  }

  text.add(".")

  // A successor is given every name that they may write to, until their offer is full.
  short = names.count(id => before.may_write(successor, id)) - taken
  if short > 0 {
    text.add(" Their offer is {short.with_noun("letter", "letters")} short.")
  }

  if names.has(successor) { text.add(" Nobody writes their own letter.") }
  text
}
