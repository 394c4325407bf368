// What the desk says when a change is made or refused.
import ./changes { Change, Refusal }
import ./ledger { Ledger }
import ./people { Id }

// Says what was done, and who else moved because of it.
pub fn report(change: Change, before: Ledger, after: Ledger) -> Text {
  others =
    changes.moved(before, after).filter(id => not (change is :pin(_, pinned) and pinned == id))
  ([headline(change, after)] + describe_moves(after, others)).join(" ")
}

fn headline(change: Change, after: Ledger) -> Text {
  match change {
    :pin(writer, classmate) => "{after.name(classmate)} is pinned to {after.name(writer)}."
    :unpin(classmate) => "{after.name(classmate)} is no longer pinned."
    :post(classmate) => "The letter to {after.name(classmate)} is marked as posted."
    :post_all(writer) => "All of {after.name(writer)}'s letters are marked as posted."
    :unpost(classmate) => "The letter to {after.name(classmate)} is no longer marked as posted."
    :forbid(_, _) => "Quietly noted."
    :allow(_, _) => "That pair is allowed again."
    :withdraw(writer, _) => "{after.name(writer)} has withdrawn."
    :reinstate(writer) => "{after.name(writer)} is writing again."
    :raise_offer(writer) | :lower_offer(writer) =>
      "{after.name(writer)} offers {after.people[writer].offer.with_noun("letter", "letters")}."
    :share_afresh => "Shared out afresh."
  }
}

fn describe_moves(after: Ledger, names: [Id]) -> List<Text> {
  if names.size <= 2 { return names.map(id => describe_move(after, id)) }

  unplaced = names.count(id => after.writers[id] is none)
  placed = names.size - unplaced
  var sentences = List<Text>()
  if placed > 0 {
    sentences.push("{placed.with_noun("name has", "names have")} a new writer.")
  }

  if unplaced > 0 {
    sentences.push("{unplaced.with_noun("name is", "names are")} now unplaced.")
  }

  sentences
}

fn describe_move(after: Ledger, id: Id) -> Text {
  writer = after.writers[id] else return "{after.name(id)} is now unplaced."
  "{after.name(id)} goes to {after.name(writer)}."
}

pub fn refusal(why: Refusal, ledger: Ledger) -> Text {
  match why {
    :already_written(writer, classmate) =>
      "{ledger.name(writer)} has already written to {ledger.name(classmate)}."
    :own_letter => "Nobody writes their own letter."
    :not_allowed(writer, classmate) =>
      "{ledger.name(writer)} isn't to write to {ledger.name(classmate)}."
    :all_pinned_or_posted(writer) =>
      "All of {ledger.name(writer)}'s letters are pinned or posted. Raise the offer to make room."
    :all_pinned(writer) =>
      "All of {ledger.name(writer)}'s letters are pinned. Unpin one, or raise the offer."
  }
}
