// Small pieces of English that several parts of the page share.
import ./people { Year }

const ordinals: List<Text> = ["first", "second", "third", "fourth", "fifth", "sixth", "seventh"]

// Joins words as in "a, b and c".
pub fn listed(words: [Text]) -> Text {
  if words.size < 2 { return words.join("") }
  "{words[..words.size - 1].join(", ")} and {words[words.size - 1]}"
}

// Adds the years to a phrase, as in "same staircase in second year".
pub fn with_years(phrase: Str, years: [Year]) -> Text {
  names = years.map(year => ordinals[year - 1])
  if names.is_empty() { return phrase }
  if names.size == 1 { return "{phrase} in {names[0]} year" }

  last = years.size - 1
  if last >= 2 and years[last] - years[0] == last {
    "{phrase} from {names[0]} to {names[last]} year"
  } else {
    "{phrase} in {listed(names)} years"
  }
}

expect with_years("rowed", []) == "rowed"
expect with_years("rowed", [7]) == "rowed in seventh year"
expect with_years("rowed", [1, 2]) == "rowed in first and second years"
expect with_years("rowed", [2, 3, 4]) == "rowed from second to fourth year"
expect with_years("rowed", [1, 2, 4]) == "rowed in first, second and fourth years"
