import ./samples { person }

type Class = real | invented | none_staying

// The title's text for a class of one, after these edits. The present title wasn't typed.
fn chosen(class: Class, present: Str, typed: Str?, has_filled_in_invented: Bool) -> Text {
  people = [person(if class == :invented { "Harriet Bell" } else { "Ann" })]
  staying = if class == :none_staying { 0 } else { 1 }
  edits = Edits { typed: typed.map(text => Title { text, is_typed: true }), has_filled_in_invented }
  for_roster(people, staying, Title { text: present }, edits).text
}

test chosen {
  :real, "Ours", none, false             => "Ours"
  :real, "Ours", none, true              => "Ours"
  :real, "Ours", "", true                => ""
  :real, invented.title, none, false     => ""
  :real, "Ours", invented.title, false   => invented.title
  :none_staying, "Ours", none, false     => ""
  :none_staying, "Ours", "New", false    => "New"
  :invented, invented.title, none, false => invented.title
  :invented, "Ours", none, false         => "Ours"
  :invented, "Ours", none, true          => invented.title
  :invented, "Ours", " ", true           => invented.title
  :invented, "Ours", " ", false          => " "
  :invented, "Ours", "New", true         => "New"
}
