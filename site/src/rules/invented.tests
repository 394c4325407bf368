import ./figures
import ./ties

test "only those whom no writer knew hear from a stranger" {
  ledger = shared_out().ledger
  for id, person in ledger.people {
    writers = ledger.active_writers().filter(writer => writer != id)
    was_known = writers.any(writer => ties.strength(ledger.people[writer], person) > 0)
    expect figures.knew_their_writer(ledger, id) == was_known
  }
}
