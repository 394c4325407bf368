// What was on each writer's page when it was handed out, and how the page differs now.
import json { Json }
import ./ledger { Ledger }
import ./people { Id, name_key }
import ./wording

pub data Addressee { name: Text, address: Text }

pub type Handouts { pub readonly pages: Map<Id, List<Addressee>> = Map() }
pub Handouts is Json

pub table Standing | label: Str {
  not_handed_out   | "not handed out"
  up_to_date       | "up to date"
  changed          | "changed"
}

// These are only names, so a note can't say why one moved, or where to.
data Differences { added: List<Text>, dropped: List<Text>, readdressed: List<Text> }

pub fn Handouts.new() -> Handouts { Handouts {} }

// The names and addresses on a writer's page. A file may end an address's lines with CR LF, which
// the roster's field turns into LF at the first edit, and that isn't a new address.
pub fn addressees(ledger: Ledger, writer: Id) -> List<Addressee> {
  claim every it: Addressee {
    result.has(it) == any id, person in ledger.people {
      ledger.writers[id] == writer
        and it.name == person.name
        and it.address == person.address.replace("\r\n", "\n")
    }
  }

  ledger.names_of(writer).map(id => {
    person = ledger.people[id]
    Addressee { name: person.name, address: person.address.replace("\r\n", "\n") }
  })
}

pub fn Handouts.record(edit self, ledger: Ledger, writers: [Id]) {
  claim every writer: Id {
    @pages.get(writer)
      == if writers.has(writer) {
        some(addressees(ledger, writer))
      } else {
        (old @pages).get(writer)
      }
  }

  for writer in writers { @pages[writer] = addressees(ledger, writer) }
}

// The same records for a corrected roster, in which each earlier person has this id, or none.
pub fn Handouts.renumbered(self, ids: [Id?]) -> Handouts {
  claim every writer, given in result.pages {
    any earlier, now in ids { now == writer and @pages.get(earlier) == given }
  }

  claim every earlier, now in ids {
    if now is some(writer) and @pages.has(earlier) { result.pages.has(writer) }
  }

  var pages = Map<Id, List<Addressee>>()
  for earlier, now in ids {
    if now is some(writer) and @pages.get(earlier) is some(given) { pages[writer] = given }
  }

  Handouts { pages }
}

pub fn Handouts.standing(self, ledger: Ledger, writer: Id) -> Standing {
  claim (result == :not_handed_out) == not @pages.has(writer)
  claim if @pages.get(writer) is some(given) {
    (result == :up_to_date) == are_same(given, addressees(ledger, writer))
  }

  found = differences(@pages.get(writer) else return :not_handed_out, addressees(ledger, writer))
  if found.is_empty() { :up_to_date } else { :changed }
}

// What a changed page tells its writer. Any other page has no notes.
pub fn Handouts.notes(self, ledger: Ledger, writer: Id) -> List<Text> {
  claim result.is_empty() == (@standing(ledger, writer) != :changed)

  found = differences(@pages.get(writer) else return [], addressees(ledger, writer))
  note("New", found.added)
    + note("No longer needed", found.dropped)
    + note("New address", found.readdressed)
}

fn note(heading: Str, names: [Text]) -> List<Text> {
  if names.is_empty() { [] } else { ["{heading}: {wording.listed(names)}."] }
}

fn differences(given: [Addressee], now: [Addressee]) -> Differences {
  claim result.is_empty() == are_same(given, now)
  claim every name: Text {
    result.added.has(name) == any it in now { it.name == name and not has_name(given, it) }
  }

  claim every name: Text {
    result.dropped.has(name) == any it in given { it.name == name and not has_name(now, it) }
  }

  claim every name: Text {
    result.readdressed.has(name) == any it in now { it.name == name and is_readdressed(given, it) }
  }

  // Comparing names is slow, so it's spared for a page that's exactly the same.
  if given == now {
    return Differences { added: [], dropped: [], readdressed: [] }
  }

  Differences {
    added: absent_from(given, now),
    dropped: absent_from(now, given),
    readdressed: readdressed_since(given, now),
  }
}

fn absent_from(page: [Addressee], others: [Addressee]) -> List<Text> {
  claim result.is_empty() == every it in others { has_name(page, it) }
  claim every name: Text {
    result.has(name) == any it in others { it.name == name and not has_name(page, it) }
  }

  names = Set.of(page.map(it => name_key(it.name)))
  prove every it in others { names.has(name_key(it.name)) == has_name(page, it) }
  others.filter(it => not names.has(name_key(it.name))).map(it => it.name)
}

fn readdressed_since(given: [Addressee], now: [Addressee]) -> List<Text> {
  claim result.is_empty() == every it in now { not is_readdressed(given, it) }
  claim every name: Text {
    result.has(name) == any it in now { it.name == name and is_readdressed(given, it) }
  }

  var addresses = Map<Text, List<Text>>()
  for at, it in given {
    invariant every key: Text {
      addresses.has(key) == any done in given[..at] { name_key(done.name) == key }
    }

    invariant every key, known in addresses {
      every address: Text {
        known.has(address)
          == any done in given[..at] { name_key(done.name) == key and done.address == address }
      }
    }

    addresses.get_or_insert(name_key(it.name), []).push(it.address)
  }

  prove every it in now {
    (addresses.get(name_key(it.name)) is some(known) and not known.has(it.address))
      == is_readdressed(given, it)
  }

  now
    .filter(it => addresses.get(name_key(it.name)) is some(known) and not known.has(it.address))
    .map(it => it.name)
}

fn Differences.is_empty(self) -> Bool {
  @added.is_empty() and @dropped.is_empty() and @readdressed.is_empty()
}

// Everyone on the page was handed out at that address, and nobody else was.
spec fn are_same(given: [Addressee], now: [Addressee]) -> Bool {
  (every it in now { has_address(given, it) }) and every it in given { has_name(now, it) }
}

spec fn is_readdressed(given: [Addressee], it: Addressee) -> Bool {
  has_name(given, it) and not has_address(given, it)
}

spec fn has_name(page: [Addressee], wanted: Addressee) -> Bool {
  any it in page { name_key(it.name) == name_key(wanted.name) }
}

spec fn has_address(page: [Addressee], wanted: Addressee) -> Bool {
  any it in page {
    name_key(it.name) == name_key(wanted.name) and it.address == wanted.address
  }
}
