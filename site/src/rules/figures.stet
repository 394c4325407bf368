// The totals that show how good and how fair a sharing is.
import ./ledger { Ledger }
import ./people { Id }
import ./ties

pub data Figures {
  placed: Int,
  // The classmates who shared something with their writer.
  known: Int,
  silent: Int,
  // The fewest and the most long-silent names that any writer has.
  fewest_silent: Int,
  most_silent: Int,
  spare: Int,
  posted: Int,
  silent_posted: Int,
}

pub fn of(ledger: Ledger) -> Figures {
  writers = ledger.active_writers()
  silent_loads = writers.map(writer => ledger.silent_load(writer))
  Figures {
    placed: ledger.writers.count(entry => entry is not none),
    known: ledger.ids().count(id => knew_their_writer(ledger, id)),
    silent: ledger.people.count(person => person.is_silent),
    fewest_silent: silent_loads.min() else 0,
    most_silent: silent_loads.max() else 0,
    spare: writers.sum(writer => ledger.spare(writer)),
    posted: ledger.posted.size,
    silent_posted: ledger.posted.keys().count(id => ledger.people[id].is_silent),
  }
}

pub fn knew_their_writer(ledger: Ledger, classmate: Id) -> Bool {
  writer = ledger.writers[classmate] else return false
  ties.strength(ledger.people[writer], ledger.people[classmate]) > 0
}

// Such as "2–3", or "3" if everyone has the same.
pub fn Figures.silent_each(self) -> Text {
  if @fewest_silent == @most_silent { "{@most_silent}" } else { "{@fewest_silent}–{@most_silent}" }
}
