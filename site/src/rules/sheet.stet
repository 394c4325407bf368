// What goes on a writer's page. This module is never given the ledger, so a page can't give away
// which pairs were pinned or forbidden.
import ./people { Kind, Person }
import ./ties

pub data Letter { to: Person, is_posted: Bool }

pub data Entry {
  key name: Text,
  is_silent: Bool,
  is_posted: Bool,
  address: Text,
  reason: Text,
  // The kind of the strongest tie, and the names of all of them.
  kind: Kind?,
  shared: Text,
}

// The notes say what has changed since the page was handed out.
pub data Sheet { writer: Text, notes: List<Text>, entries: List<Entry> }

// The long-silent come first, so that theirs aren't the letters that never get written.
pub fn of(writer: Person, letters: [Letter], notes: [Text]) -> Sheet {
  claim result.writer == writer.name and result.notes == notes
  claim is_permutation(
    result.entries.map(it => (it.name, it.address, it.is_silent, it.is_posted)),
    letters.map(it => (it.to.name, it.to.address, it.to.is_silent, it.is_posted)),
  )
  claim every i in 1..result.entries.size {
    result.entries[i - 1].is_silent or not result.entries[i].is_silent
  }

  entries = letters.map(letter => entry_for(writer, letter))
  Sheet { writer: writer.name, notes, entries: entries.sorted_by(entry => not entry.is_silent) }
}

fn entry_for(writer: Person, letter: Letter) -> Entry {
  classmate = letter.to
  shared = ties.between(writer, classmate)
  Entry {
    name: classmate.name,
    is_silent: classmate.is_silent,
    is_posted: letter.is_posted,
    address: classmate.address,
    reason: ties.reason(writer, classmate),
    kind: shared.first()?.kind,
    shared: shared.map(tie => tie.title()).join(" · "),
  }
}

pub fn Sheet.greeting(self) -> Text {
  if @entries.is_empty() {
    return "Thank you for offering to write. There are no names for you yet."
  }

  thanks = "Thank you for writing to {@entries.size.with_noun("classmate", "classmates")}."
  silent = @entries.count(entry => entry.is_silent and not entry.is_posted)
  if silent == 0 { return thanks }
  "{thanks} Please begin with the {if silent == 1 { "one" } else { "{silent}" }} we haven't heard from since graduation."
}

// The same page as plain text, for an email.
pub fn Sheet.as_text(self) -> Text {
  lines = @entries.map(entry => {
    silence = if entry.is_silent { " (long-silent)" } else { "" }
    posted = if entry.is_posted { " (posted)" } else { "" }
    address = if entry.address.is_empty() { "" } else { "\n  {entry.address}" }
    "{entry.name}{silence}{posted}: {entry.reason}{address}\n"
  })

  notes = if @notes.is_empty() { "" } else { "{@notes.join("\n")}\n\n" }
  "Dear {@writer},\n\n{@greeting()}\n\n{notes}{lines.join("")}"
}
