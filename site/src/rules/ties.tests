fn who(pursuits: List<Pursuit>) -> Person { Person { name: "Someone", pursuits } }

fn stair(name: Str, years: List<Year>) -> Pursuit { Pursuit { kind: :staircase, name, years } }

test "a tie has only the years that both were there" {
  (ann, bob) = (who([stair("D", [1, 2])]), who([stair("d", [2, 3])]))
  expect reason(ann, bob) == "same staircase in second year"
  expect strength(ann, bob) == 5
}

test "another year, another staircase or a boat of the same name is no tie" {
  other = each(stair("D", [2]), stair("E", [1]), Pursuit { kind: :boat, name: "D", years: [1] })
  (ann, bob) = (who([stair("D", [1])]), who([other]))
  expect strength(ann, bob) == 0
  expect reason(ann, bob) == "same class, no closer tie on record"
}

test "a pursuit with no years overlaps any" {
  always = who([stair("D", [])])
  expect reason(always, who([stair("D", [3])])) == "same staircase in third year"
  expect reason(always, always) == "same staircase"
}

test "ties add up, and the strongest comes first" {
  ann = who([
    Pursuit { kind: :subject, name: "History" },
    stair("D", [1]),
    Pursuit { kind: :choir, name: "", years: [1, 2] },
    Pursuit { kind: :team, name: "Hockey", years: [3] },
  ])
  expect strength(ann, ann) == 2 + 5 + 6 + 3
  expect between(ann, ann).map(describe) == [
    "sang together in first and second years",
    "same staircase in first year",
    "Hockey together in third year",
    "read History together",
  ]
  expect between(ann, ann).map(tie => tie.title()) == ["Choir", "Staircase D", "Hockey", "History"]
}
