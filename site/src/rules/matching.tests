import ./roster
import ./samples { Few, Sketch, Stairs, class_of, person }

fn matched(people: List<Person>, occasion: Occasion = :whole_class([])) -> Ledger {
  var ledger = Ledger(people)
  for pair in propose(ledger, occasion) {
    expect ledger.can_take(pair.writer, pair.classmate)
    ledger.try_place(pair.writer, pair.classmate)
  }

  ledger
}

test "a writer gives up a close friend so that someone else needn't hear from a stranger" {
  ledger = matched([
    person("Ann", "abc", offer: 1),
    person("Bob", "a", offer: 1),
    person("Friend", "abc"),
    person("Neighbour", "c"),
  ])
  expect ledger.names_of(0) == [3] and ledger.names_of(1) == [2]
}

test "the long-silent are spread evenly, even if one writer knew them all" {
  silent = List.filled_by(4, i => person("Silent {i}", "a", is_silent: true))
  ledger = matched([person("Ann", "a", offer: 9), person("Bob", "b", offer: 9)] + silent)
  expect ledger.silent_load(0) == 2 and ledger.silent_load(1) == 2
}

test "in a repair, the writer who knew them all takes one more than is even, and only one" {
  silent = List.filled_by(6, i => person("Silent {i}", "a", is_silent: true))
  ledger = matched([person("Ann", "a", offer: 9), person("Bob", "b", offer: 9)] + silent, :repair)
  expect ledger.silent_load(0) == 4 and ledger.silent_load(1) == 2
}

test "the only letter goes to the long-silent classmate and not to the old friend" {
  ledger =
    matched([person("Ann", "a", offer: 1), person("Friend", "a"), person("Lost", is_silent: true)])
  expect ledger.names_of(0) == [2]
}

test "with nothing else to go on, the work is shared in proportion to the offers" {
  others = List.filled_by(4, i => person("Other {i}"))
  ledger = matched([person("Ann", offer: 8), person("Bob", offer: 4)] + others)
  expect ledger.load(0) == 4 and ledger.load(1) == 2
}

// Each writer was close to one classmate and barely knew the one before, and the first classmate
// was close to nobody. So to spare the first a stranger, every close pair has to be given up.
test "a long chain of close ties is given up to spare one classmate a stranger" {
  occasion = each(Occasion.whole_class([]), :repair)
  writers = List.filled_by(12, i => "Writer {i},1,,S{i} (1-4),B{i} (1-4),Club {i}")
  friends = List.filled_by(11, i => "Friend {i},,yes,S{i} (1-4),B{i} (1-4),Club {i + 1}")
  rows = (writers + ["First,,,,,Club 0"] + friends).join("\n")
  ledger =
    matched(roster.read("Name,Letters,Silent,Staircase,Boat,Society\n{rows}").people, occasion)
  for writer in 0..12 { expect ledger.names_of(writer) == [12 + writer] }
}

test "the long-silent come first even when one writer has all of them" {
  count = each(100, 101, 333, 998)
  silent = List.filled_by(count, i => person("Silent {i}", is_silent: true))
  offer = each(count, max_class_size)
  ledger = matched([person("Ann", "a", offer), person("Friend", "a")] + silent)
  expect ledger.silent_load(0) == count and ledger.load(0) == min(offer, count + 1)
}

expect matched([]).size() == 0

// How far a sharing falls short of each aim, most important first.
fn shortfalls(ledger: Ledger) -> List<Int> {
  left_out = ledger.names_of(none).map(id => ledger.people[id])
  var strangers = 0
  for classmate, entry in ledger.writers {
    reader = ledger.people[classmate]
    if entry is some(writer) and ties.between(ledger.people[writer], reader).is_empty() {
      strangers += if reader.is_silent { 2 } else { 1 }
    }
  }

  [
    left_out.size,
    left_out.count(it => it.is_silent),
    left_out.count(it => not it.is_silent and it.offer == 0),
    ledger.ids().sum(id => ledger.silent_load(id) * ledger.silent_load(id)),
    strangers,
  ]
}

// Tries every way of placing the classmates from `next` on.
fn least_shortfalls(ledger: Ledger, next: Id) -> List<Int> {
  if next == ledger.size() { return shortfalls(ledger) }
  var best = least_shortfalls(ledger, next + 1)
  for writer in ledger.active_writers() {
    if not ledger.can_take(writer, next) { continue }
    var tried = copy ledger
    tried.try_place(writer, next)
    found = least_shortfalls(tried, next + 1)
    if found < best { best = found }
  }

  best
}

test "no other sharing meets the aims better" (writers: [Sketch; 3], others: [(Stairs, Bool); 4]) {
  people = class_of(
    writers[..] + others.map(((stairs, is_silent)) => Sketch { stairs, offer: 0, is_silent })
  )
  expect shortfalls(matched(people)) == least_shortfalls(Ledger(people), 0)
}
