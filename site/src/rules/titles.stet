// What heads the writers' pages.
import ./invented
import ./people { Person }

// The text is blank if the class has no title.
pub data Title { text: Text = "", is_typed: Bool = false }

pub fn Title.heading(self) -> Text {
  if @text.is_blank() { "Class reunion" } else { @text.trim() }
}

// The title that's left for these people, since the invented one doesn't pass to a real class.
pub fn Title.fitted_to(self, people: [Person]) -> Title {
  claim if result.text == invented.title { @is_typed or invented.is_most_of(people) }
  claim if @is_typed or @text != invented.title or invented.is_most_of(people) { result == self }

  is_borrowed = @text == invented.title and not @is_typed and not invented.is_most_of(people)
  if is_borrowed { Title {} } else { self }
}
