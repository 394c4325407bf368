// A made-up class, so that there's something to try on the first visit.
import ./ledger { Ledger }
import ./people { Person, name_key }
import ./plan { Plan }
import ./roster

pub const title = "Thornmere College, Class of 1987"
pub const roster_text: Str = embed "invented.csv"

const names = Set.of(members().map(person => name_key(person.name)))

fn members() -> List<Person> {
  found = roster.read(roster_text) catch _ { panic("the invented roster can be read") }
  found.people
}

pub fn shared_out() -> Plan { Plan(Ledger(members())) }

// Whether more than half of these people have the invented class's names.
pub fn is_most_of(people: [Person]) -> Bool {
  people.count(person => names.has(name_key(person.name))) * 2 > people.size
}
