// Everyone whom a corrected roster would drop is named or counted.
import random
import ./ledger { Ledger }
import ./people { Person }
import ./samples { person }
import ./warnings

test "a roster with some of the class names the first ten that it lacks, and counts the rest" (
  seed: u32,
) {
  var rng = random.new(seed)
  var class = List.filled_by(1 + rng.below(16), i => person("P{i}"))
  rng.shuffle(edit class)
  var rows = copy class
  rng.shuffle(edit rows)
  for staying in 0..=class.size {
    kept = rows[..staying]
    retyped = kept.map(it => if rng.below(2) == 0 { it } else { person(it.name.lower_ascii()) })
    respelled = rows[staying..].filter(_ => rng.below(2) == 0).map(it => person("{it.name}e"))
    found = warnings.for_roster(Ledger(class), respelled + retyped)
    var lost: List<Text> = class.filter(it => not kept.has(it)).map(it => it.name)
    if lost.is_empty() or kept.is_empty() {
      expect found == []
      continue
    }

    if lost.size > 10 { lost = lost[..10] + ["{lost.size - 10} more"] }
    expect found.map(it => it.replace(" and ", ", "))
      == ["Missing from this roster: {lost.join(", ")}."]
  }
}
