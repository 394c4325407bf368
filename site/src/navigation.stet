// Which part of the page is in view. None of this is saved.
import ./rules/people { Id }

pub table Section | label: Str {
  desk            | "Desk"
  pages           | "Pages"
  class_list      | "Class"
  roster          | "Roster"
}

pub type Overlay = classmate(Id) | withdrawal(writer: Id) | fresh_sharing

pub var section = Section.desk
pub var overlay: Overlay? = none

// Whose page is showing, or none for every page. If it isn't a writer, the first writer's shows.
pub var shown_writer: Id? = 0

pub fn go_to(chosen: Section) {
  @section = chosen
  Window.scroll_to("top")
}

pub fn show_page(writer: Id?) {
  if @section != :pages { go_to(:pages) }
  @shown_writer = writer
}

pub fn open(chosen: Overlay) { @overlay = chosen }

pub fn close() { @overlay = none }
