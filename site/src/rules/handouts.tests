import ./histories { Member, Step, played }
import ./people { Person }
import ./revision
import ./samples { Sketch, ann, bob, cat, class_of, dan, person, six }

fn all_handed_out(ledger: Ledger) -> Handouts {
  var handouts = Handouts()
  handouts.record(ledger, ledger.active_writers())
  handouts
}

// Ann writes to everyone else.
fn anns_class(others: [Person]) -> Ledger { played([person("Ann", offer: 9)] + others, []).ledger }

fn at(name: Str, address: Str) -> Person { Person { name, address } }

test "a page's notes give each kind of difference" {
  given = anns_class([at("Bob", "Ely"), at("Cat", ""), at("Dan", "Rye"), at("Gus", "Rye")])
  now = anns_class([
    at("Eve", ""), at("Dan", ""), at("Bob", "Ely"), at("Fay", "Rye"), at("Gus", "Ayr"),
  ])
  expect all_handed_out(given).notes(now, ann)
    == ["New: Eve and Fay.", "No longer needed: Cat.", "New address: Dan and Gus."]
}

test "order, capitals, ties and how an address's lines end don't change a page" {
  given = anns_class([at("Bob O’Neil", "1 Mill Lane\r\nEly"), at("Cat", "")])
  now = anns_class([person("CAT", "a", is_silent: true), at("Bob O'Neil", "1 Mill Lane\nEly")])
  expect all_handed_out(given).standing(now, ann) == :up_to_date
}

test "a page with no names can be handed out" {
  expect Handouts().standing(anns_class([]), ann) == :not_handed_out
  handouts = all_handed_out(anns_class([]))
  expect handouts.standing(anns_class([]), ann) == :up_to_date
  expect handouts.notes(anns_class([at("Bob", "")]), ann) == ["New: Bob."]
}

test "a respelled classmate is new, and a respelled writer has had no page" {
  before = played(six(1), []).ledger
  var people = six(1)
  (people[dan].name, people[bob].name) = ("Daniel", "Robert")
  after = revision.plan_for(before, people, keeps_pairs: true).ledger
  handouts = revision.handouts_for(before, people, all_handed_out(before))
  expect handouts.notes(after, ann) == ["New: Daniel.", "No longer needed: Dan."]
  expect [bob, cat].map(id => handouts.standing(after, id)) == [:not_handed_out, :up_to_date]
}

// The model is the writer's own copy, by id. The roster is reversed, so a stale id would show.
test "a writer who follows the notes ends up with just their present names and addresses" (
  sketches: [Sketch; 6],
  earlier: [Step; 4],
  later: [Step; 6],
  movers: [Member; 2],
) {
  given = played(class_of(sketches), earlier).ledger
  now = played(class_of(sketches), earlier[..] + later[..]).ledger
  var people = copy now.people
  for id in movers { people[id].address = "Ely" }
  after = revision.plan_for(now, people.reversed(), keeps_pairs: true).ledger
  handouts = revision.handouts_for(now, after.people, all_handed_out(given))
  for writer in given.ids() {
    if not given.is_writing(writer) {
      expect handouts.standing(after, 5 - writer) == :not_handed_out
      continue
    }

    had = given.names_of(writer)
    has: List<Id> = after.names_of(5 - writer).map(id => 5 - id)
    expected = [
      ("New", has.filter(id => not had.has(id))),
      ("No longer needed", had.filter(id => not has.has(id))),
      ("New address", has.filter(id => had.has(id) and movers.has(id))),
    ].filter(it => not it.1.is_empty())
    expect handouts.notes(after, 5 - writer).map(it => it.replace(" and ", ", "))
      == expected.map(((heading, ids)) => "{heading}: {ids.map(id => "P{id}").join(", ")}.")
    expect handouts.standing(after, 5 - writer)
      == if expected.is_empty() { :up_to_date } else { :changed }
  }
}
