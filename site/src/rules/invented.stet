// A made-up class, so that there's something to try on the first visit.
import ./ledger { Ledger }
import ./plan { Plan }
import ./roster

pub const title = "Thornmere College, Class of 1987"
pub const roster_text: Str = embed "invented.csv"

pub fn shared_out() -> Plan {
  found = roster.read(roster_text) catch _ { panic("the invented roster can be read") }
  Plan(Ledger(found.people))
}
