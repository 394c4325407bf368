// The members of a class, and what each of them did at college.
import json { Json }
import unicode

// A person's position in the roster.
pub type Id = Size

pub const max_class_size = 1000
pub const last_year = 7

// How many letters someone has offered to write. It's zero for those who haven't volunteered.
pub type Offer = Int where 0 <= it <= max_class_size

// A year of study, so 2 is the second year.
pub type Year = Int where 1 <= it <= last_year

// The points are for each year that two people shared. Small, daily groups earn the most.
pub table Kind | heading: Str | points: Int {
  staircase    | "Staircase"  | 5
  house        | "House"      | 3
  boat         | "Boat"       | 5
  choir        | "Choir"      | 3
  team         | "Team"       | 3
  society      | "Society"    | 2
  subject      | "Subject"    | 2
}

pub data Pursuit {
  kind: Kind,
  // This is empty if the roster only says "yes", as it may under Boat or Choir. A saved class may
  // have other kinds with no name.
  name: Text,
  // These are in order. If there are none, it lasted for the person's whole time at college.
  years: List<Year> = [],
}

pub data Person {
  name: Text,
  offer: Offer = 0,
  is_silent: Bool = false,
  address: Text = "",
  pursuits: List<Pursuit> = [],
}

pub Person is Json

// With single, ordinary spaces and straight apostrophes.
pub fn plainly_typed(name: Str) -> Text { unicode.words(name).join(" ").replace("’", "'") }

// The same for any capitals, and however an accent was typed.
pub fn folded(text: Str) -> Text { unicode.name_key(text) }

// Names are the same if they differ only in capitals, or in how a space, an apostrophe or an accent
// was typed.
pub fn name_key(name: Str) -> Text { folded(plainly_typed(name)) }

// A person's name is kept with its own apostrophes, but a group's was made plainly typed when its
// cell was read. So it only needs folding, which is quicker, and the matching compares a great
// many. In an older save it may not be plain, and then its ties stay as they were.
pub fn Pursuit.group_key(self) -> Text { folded(@name) }

pub spec fn have_same_name(one: Person, other: Person) -> Bool {
  name_key(one.name) == name_key(other.name)
}

pub spec fn has_no_namesakes(people: [Person]) -> Bool {
  every i, one in people {
    every j, other in people { i == j or not have_same_name(one, other) }
  }
}

// A college has one boat club and one choir, but two people who played a sport needn't have met.
pub fn Pursuit.needs_naming(self) -> Bool { @name.is_empty() and @kind is not :boat | :choir }

// Nobody is in a group with no name, other than the college's boat club or choir.
pub spec fn names_each_group(pursuits: [Pursuit]) -> Bool {
  every pursuit in pursuits { pursuit.name.size > 0 or pursuit.kind is :boat | :choir }
}

// A name that makes sense without its column, such as "Staircase D" for "D".
pub fn Pursuit.title(self) -> Text {
  if @name.is_empty() { return @kind.heading }
  if @kind != :subject and @name.char_count() <= 3 { "{@kind.heading} {@name}" } else { @name }
}
