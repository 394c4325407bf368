// Writers who withdraw, and later come back.
import ./histories { Member, played }
import ./samples { Sketch, class_of }

test "however writers come and go, those who are writing have their own names" (
  sketches: [Sketch; 6],
  movers: [Member; 16],
) {
  var plan = played(class_of(sketches), [])
  first = copy plan.ledger.writers
  for mover in movers {
    if plan.ledger.is_writing(mover) { plan.withdraw(mover) } else { plan.reinstate(mover) }
    for id, entry in first {
      if entry is some(writer) and not plan.ledger.is_writing(writer) { continue }
      expect plan.ledger.writers[id] == entry
    }
  }
}
