// People for the rules' tests, and the reason for two who shared nothing.
import ./people { Offer, Person, Pursuit }

// Each letter of `stairs` is a staircase that the person lived on.
pub fn person(name: Str, stairs: Str = "", offer: Offer = 0, is_silent: Bool = false) -> Person {
  var pursuits = List<Pursuit>()
  for stair in stairs.chars { pursuits.push(Pursuit { kind: :staircase, name: "{stair}" }) }
  Person { name, offer, is_silent, pursuits }
}

// Generated people have few staircases and small offers, so that they compete for writers.
pub type Few = Int where 0 <= it <= 3
pub type Stairs = a | b | c | ab | abc
pub data Sketch { stairs: Stairs, offer: Few, is_silent: Bool }

pub fn class_of(sketches: [Sketch]) -> List<Person> {
  List.filled_by(sketches.size, i => {
    person("P{i}", sketches[i].stairs.name, sketches[i].offer, sketches[i].is_silent)
  })
}

// A greater value is a greater need for a letter.
pub fn need(reader: Person) -> (Bool, Bool) {
  (reader.is_silent, reader.is_silent or reader.offer == 0)
}

pub const no_tie = "same class, no closer tie on record"

pub const ann = 0
pub const bob = 1
pub const cat = 2
pub const dan = 3
pub const eve = 4
pub const fay = 5

// Ann, Bob and Cat write. They each knew one of Dan, Eve and Fay best, and Cat knew Dan a little.
pub fn six(offer: Offer) -> List<Person> {
  [
    person("Ann", "abx", offer),
    person("Bob", "cdx", offer),
    person("Cat", "aefx", offer),
    person("Dan", "ab"),
    person("Eve", "cd"),
    person("Fay", "ef"),
  ]
}
