// Which part of the page is in view. None of this is saved.
import ./rules/people { Id }

pub table Section | label: Str {
  desk            | "Desk"
  pages           | "Pages"
  class_list      | "Class"
  roster          | "Roster"
}

pub type Overlay = classmate(Id) | withdrawal(writer: Id) | fresh_sharing

pub type Selection = one(writer: Id) | all | changed

pub var section = Section.desk
pub var overlay: Overlay? = none

// Which pages are showing. If it's someone who isn't a writer, the first writer's shows.
pub var shown_pages = Selection.one(0)

pub fn go_to(chosen: Section) {
  @section = chosen
  Window.scroll_to("top")
}

pub fn show_pages(chosen: Selection) {
  if @section != :pages { go_to(:pages) }
  @shown_pages = chosen
}

pub fn open(chosen: Overlay) { @overlay = chosen }

pub fn close() { @overlay = none }
