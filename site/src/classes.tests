// Classes that are small enough to share out by hand, for the page tests. A class's cards are the
// desk's when it's first shared out.

// Ivy is a stranger to all three writers.
pub const small_roster = """
  Name,Letters,Silent,Staircase,Boat,Choir,Subject,Address
  Ann,5,,A (1-2),,Chapel (1),Law
  Bob,3,,B (1),First VIII (1-2),Chapel (1)
  Cat,3,,C (3),,,Law
  Dan,,,A (1-2); C (3)
  Eve,,,,First VIII (2-3)
  Fay,,yes,C (3)
  Gus,,yes,A (2-3),,,Law,1 Mill Lane
  Hal,,yes,B (1)
  Ivy,,,A (3)
  """

pub const small_cards: List<Text> = ["Ann: Bob Cat Dan Gus", "Bob: Ann Eve Hal", "Cat: Fay Ivy"]

// Ann writes to Bob, Cat and Dan, and Bob writes to Ann and Eve.
pub const five = """
  Name,Letters,Staircase,Subject
  Ann,3,A (1-3),Law; Art
  Bob,2,B,Art
  Cat,,A (1-3),Art
  Dan,,,Law
  Eve,,B,
  """

// Each staircase has one writer and one who's long-silent.
pub const two_staircases = """
  Name,Letters,Silent,Staircase,Address
  Ann,3,,A,
  Bob,4,,B,
  Cat,,yes,A,1 Mill Lane
  Dan,,,A,
  Eve,,yes,B,
  Fay,,,B,
  """

pub const two_staircases_cards: List<Text> = ["Ann: Bob Cat Dan", "Bob: Ann Eve Fay"]

// Only Bob has room for more.
pub const six_friends = """
  Name,Letters,Silent,Staircase,Choir,Subject
  Ann,3,,A (1-3),,Law
  Bob,6,,B,Chapel,Law
  Cat,1,,C,Chapel,Art
  Dan,,yes,A (1-3),,Law
  Eve,,,A (1-3),,Art
  Fay,,,A (1-3),,Art
  """

// Cat has room too, and the cards are the same.
pub const six_friends_with_room = six_friends.replace("Cat,1", "Cat,6")

pub const six_friends_cards: List<Text> = ["Ann: Dan Eve Fay", "Bob: Ann Cat", "Cat: Bob"]
