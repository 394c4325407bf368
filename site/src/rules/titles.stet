// What heads the writers' pages, and which title a roster gets.
import ./invented
import ./people { Person }

pub const untitled = "Class reunion"

// The text is as its field shows it, and is blank if the class has no title.
pub data Title { text: Text = "", is_typed: Bool = false }

pub fn Title.heading(self) -> Text {
  if @text.is_blank() { untitled } else { @text.trim() }
}

// What the officer has done in Roster that bears on the title.
pub data Edits {
  typed: Title? = none,
  // Whether the invented class has been filled in since the title was last typed.
  has_filled_in_invented: Bool = false,
}

// The title for a roster of these people, of whom `staying` are in the present class.
pub fn for_roster(people: [Person], staying: Int, present: Title, edits: Edits) -> Title {
  // Filling in the invented class brings its title, unless that would replace one that was typed.
  is_blank = (edits.typed?.text else "").is_blank()
  if edits.has_filled_in_invented and is_blank and invented.is_most_of(people) {
    return Title { text: invented.title }
  }

  if edits.typed is some(typed) { return typed }

  // A wholly different class doesn't inherit the last one's title, nor a real one the invented.
  if staying == 0 { Title {} } else { present.unless_borrowed(people) }
}

// Drops the invented title from a real class, unless it was typed.
pub fn Title.unless_borrowed(self, people: [Person]) -> Title {
  claim if result.text == invented.title { @is_typed or invented.is_most_of(people) }
  claim if @is_typed or @text != invented.title or invented.is_most_of(people) { result == self }

  is_borrowed = @text == invented.title and not @is_typed and not invented.is_most_of(people)
  if is_borrowed { Title {} } else { self }
}
