// People for the rules' tests.
import ./people { Offer, Person, Pursuit }

// Each letter of `stairs` is a staircase that the person lived on.
pub fn person(name: Str, stairs: Str = "", offer: Offer = 0, is_silent: Bool = false) -> Person {
  var pursuits = List<Pursuit>()
  for stair in stairs.chars { pursuits.push(Pursuit { kind: :staircase, name: "{stair}" }) }
  Person { name, offer, is_silent, pursuits }
}

// Generated people have few staircases and small offers, so that they compete for writers.
pub type Few = Int where 0 <= it <= 3
pub type Stairs = a | b | c | ab | abc
pub data Sketch { stairs: Stairs, offer: Few, is_silent: Bool }

pub fn class_of(sketches: [Sketch]) -> List<Person> {
  List.filled_by(sketches.size, i => {
    person("P{i}", sketches[i].stairs.name, sketches[i].offer, sketches[i].is_silent)
  })
}
