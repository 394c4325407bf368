// Compares what the page's changes choose with trying every sharing. The model is written from the
// aims in README.md, and reads the ledger's fields without calling any of the rules' code.
import ./changes { Change }
import ./histories { Step, played }
import ./ledger { Ledger }
import ./people { Id, Kind, Person, Pursuit, Year }

// The weaker ties differ by less than a crowded page costs, and the last two are at and over the
// most that a tie counts for.
table Bond    | points: Int {
  strangers   | 0
  club        | 2
  choir       | 3
  stairs      | 5
  neighbours  | 15
  friends     | 40
  inseparable | 50
}

fn Bond.pursuits(self, name: Str) -> List<Pursuit> {
  shared: List<(Kind, List<Year>)> = match self {
    :strangers => []
    :club => [(:society, [1])]
    :choir => [(:choir, [])]
    :stairs => [(:staircase, [2])]
    :neighbours => [(:house, [1, 2, 3]), (:team, [1, 2])]
    :friends => [(:staircase, [1, 2, 3, 4]), (:boat, [1, 2, 3, 4])]
    :inseparable => [(:staircase, [1, 2, 3, 4]), (:boat, [1, 2, 3, 4]), (:subject, [1, 2, 3, 4, 5])]
  }

  shared.map(((kind, years)) => Pursuit { kind, name, years })
}

const volunteers = 3

type Volunteer = Int where 0 <= it < volunteers
type Letters = Int where 1 <= it <= 5

// Two people's bond is in the later one's row. The volunteers come first, and only they have bonds.
data Row { is_silent: Bool, bonds: [Bond; volunteers] }
data Class { offers: [Letters; volunteers], rows: [Row; 7] }

fn Class.bond(self, one: Id, other: Id) -> Bond {
  @rows[max(one, other)].bonds.get(min(one, other)) else :strangers
}

fn Class.people(self) -> List<Person> {
  List.filled_by(@rows.size, id => {
    var person = Person {
      name: "P{id}",
      offer: @offers.get(id) else 0,
      is_silent: @rows[id].is_silent,
    }

    for other in 0..@rows.size {
      if other == id { continue }
      person.pursuits.append(@bond(id, other).pursuits("{min(id, other)}-{max(id, other)}"))
    }

    person
  })
}

type Occasion = whole_class | small_change

// `terms` has the offers, forbidden pairs and withdrawals that a sharing has to keep to.
data Model {
  class: Class,
  terms: Ledger,
  occasion: Occasion,
  earlier: List<Id?>,
  successor: Id? = none,
}

// How far a sharing falls short of each aim, most important first.
fn Model.shortfalls(self, writers: [Id?]) -> List<Int> {
  var unplaced = 0, unplaced_silent = 0, unplaced_in_touch = 0
  var unevenness = 0, strangers = 0, points = 0, moves = 0
  var loads = [0; 7], silent_loads = [0; 7]
  for id, reader in @terms.people {
    writer = writers[id] else {
      unplaced += 1
      if reader.is_silent {
        unplaced_silent += 1
      } else if reader.offer == 0 {
        unplaced_in_touch += 1
      }

      continue
    }

    weight = if reader.is_silent { 2 } else { 1 }
    bond = @class.bond(writer, id)
    if bond == :strangers { strangers += weight }
    loads[writer] += 1
    points += weight * min(bond.points, 40) - 8 * loads[writer] / @terms.people[writer].offer
    if @earlier[id] != writer { moves += 1 }
    if reader.is_silent {
      unevenness += silent_loads[writer]
      silent_loads[writer] += 1
    }
  }

  rest: List<Int> = match @occasion {
    :whole_class => [unevenness, strangers, -points, moves]
    // A step from even is worse than a stranger, but better than a stranger for the long-silent.
    :small_change => [6 * unevenness + 5 * strangers, -points]
  }

  // Before any aim, a writer who takes over gets all the names that they can.
  taken = if @successor is none { 0 } else { writers.count(it => it == @successor) }
  [-taken, unplaced, unplaced_silent, unplaced_in_touch] + rest
}

fn Model.allows(self, writers: [Id?], writer: Id, id: Id) -> Bool {
  writer != id
    and writers.count(it => it == writer) < @terms.people[writer].offer
    and not @terms.withdrawn.has(writer)
    and not @terms.forbidden.has((writer, id))
    and not @terms.forbidden.has((id, writer))
}

// Tries every way of placing those from `next` on who have no writer.
fn Model.least_shortfalls(self, edit writers: List<Id?>, next: Id) -> List<Int> {
  if next == writers.size { return @shortfalls(writers) }
  var best = @least_shortfalls(edit writers, next + 1)
  if writers[next] is not none { return best }
  for writer in 0..writers.size {
    if not @allows(writers, writer, next) { continue }
    writers[next] = writer
    found = @least_shortfalls(edit writers, next + 1)
    writers[next] = none
    if found < best { best = found }
  }

  best
}

// Expects that no sharing which keeps the `fixed` pairs is better than the one in `terms`.
fn Model.expect_best(self, take fixed: List<Id?>) {
  for id, entry in fixed { expect entry is none or @terms.writers[id] == entry }
  expect @shortfalls(@terms.writers) == @least_shortfalls(edit fixed, 0)
}

test "a first sharing is the best by every aim" (class: Class) {
  nobody: List<Id?> = List.filled(7, none)
  terms = played(class.people(), []).ledger
  Model { class, terms, occasion: :whole_class, earlier: nobody }.expect_best(nobody)
}

test "a fresh sharing is the best around all that has been decided or posted" (
  class: Class,
  steps: [Step; 11],
) {
  plan = played(class.people(), steps)
  before = plan.ledger
  terms = Change.share_afresh.applied_to(plan).ledger
  kept: List<Id?> = List.filled_by(7, id => {
    if before.pinned.has(id) or before.posted.has(id) { before.writers[id] } else { none }
  })

  Model { class, terms, occasion: :whole_class, earlier: before.writers }.expect_best(kept)
}

test "a withdrawn writer's letters go to the best heirs" (
  class: Class,
  steps: [Step; 6],
  leaver: Volunteer,
) {
  plan = played(class.people(), steps)
  successor: Id? = each(none, (leaver + 1) % volunteers)
  earlier = plan.ledger.writers
  terms = Change.withdraw(leaver, successor).applied_to(plan).ledger
  others: List<Id?> = List.filled_by(7, id => {
    if earlier[id] == leaver and not plan.ledger.posted.has(id) { none } else { earlier[id] }
  })

  Model { class, terms, occasion: :small_change, earlier, successor }.expect_best(others)
}

test "any small change finds the best writers for the names that it frees, and the unplaced" (
  class: Class,
  steps: [Step; 11],
) {
  var plan = played(class.people(), [])
  for step in steps.filter(it => it != :share_afresh) {
    before = copy plan.ledger
    plan = step.change().applied_to(plan)
    terms = plan.ledger
    fixed: List<Id?> = List.filled_by(7, id => {
      now = terms.writers[id]
      is_returned = step is :reinstate(writer)
        and now == writer
        and before.withdrawn.get(writer) is some(names)
        and names.has(id)
      if now == before.writers[id] or terms.pinned.has(id) or is_returned { now } else { none }
    })

    successor: Id? = if step is :hand_over(_, chosen) { chosen } else { none }
    Model { class, terms, occasion: :small_change, earlier: before.writers, successor }.expect_best(
      fixed
    )
  }
}
