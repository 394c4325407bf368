// The roster that's being edited. It's kept while the officer looks at the other sections.
import widgets/dialog
import ./navigation
import ./reunion { Reunion }
import ./rules/invented
import ./rules/ledger { Ledger }
import ./rules/people { Person }
import ./rules/revision
import ./rules/roster { Problem, Roster }
import ./rules/titles { Title }

pub type Reading = good(Roster) | bad(Problem)

// These are none until they're edited, and meanwhile the fields follow the class that's in use.
var edited_text: Text? = none
var edited_title: Text? = none

// Rows that are just as a file or the invented class gave them can be had again.
var is_typed = false

// Filling in the invented class offers its title, unless one has been typed.
var offers_invented_title = false

pub live is_edited = @edited_text is not none or @edited_title is not none

pub live has_unsaved_work =
  not (@edited_text else "").is_blank() or not (@edited_title else "").is_blank()

pub live text = @edited_text else roster.write(reunion.ledger.people)
pub live reading = read(@text, reunion.ledger)

// Even an unedited roster has something new if the saved class was read by earlier rules.
pub live has_changes =
  @is_edited or (@reading is :good(found) and found.people != reunion.ledger.people)

// How many of the draft's people are in the class that's in use.
pub live staying = if @reading is :good(found) {
  revision.count_staying(reunion.ledger, found.people)
} else {
  0
}

live typed_title = @edited_title.map(text => Title { text, is_typed: true })

pub live title = if @reading is :good(found) {
  title_for(found.people)
} else {
  @typed_title else reunion.titling
}

fn title_for(people: [Person]) -> Title {
  if @offers_invented_title and invented.is_most_of(people) {
    return Title { text: invented.title }
  }

  // A wholly different class doesn't inherit the last one's title.
  @typed_title else (if @staying == 0 { Title {} } else { reunion.titling.fitted_to(people) })
}

fn read(source: Str, present: Ledger) -> Reading {
  found = roster.read(source) catch problem { return :bad(problem) }
  if revision.refusal(present, found) is some(problem) { :bad(problem) } else { :good(found) }
}

pub fn set_text(typed: Str) { (@edited_text, @is_typed) = (typed, true) }

pub fn set_title(typed: Str) { (@edited_title, @offers_invented_title) = (typed, false) }

pub fn start_blank() {
  if not @is_edited { (@edited_text, @edited_title) = ("", "") }
  navigation.go_to(:roster)
}

pub fn fill_from_file(rows: Text) { ask_and_replace(rows, is_invented: false) }

pub fn fill_with_invented() { ask_and_replace(invented.roster_text, is_invented: true) }

// Undo doesn't reach the draft, so typed rows aren't dropped without asking.
action ask_and_replace(rows: Text, is_invented: Bool) {
  queue if running

  if @is_typed and not @text.is_blank() {
    is_sure = await dialog.confirm(
      "Drop your edits to the roster?",
      accept: "Drop them",
      decline: "Keep them",
      is_destructive: true,
    )
    if not is_sure { return }
  }

  (@edited_text, @is_typed) = (rows, false)
  if is_invented { @offers_invented_title = (@edited_title else "").is_blank() }
}

pub fn discard() {
  (@edited_text, @edited_title, @is_typed, @offers_invented_title) = (none, none, false, false)
}

pub fn adopt(keeps_pairs: Bool) {
  :good(found) = @reading else return
  plan = revision.plan_for(reunion.ledger, found.people, keeps_pairs)
  handouts = revision.handouts_for(reunion.ledger, found.people, reunion.handed_out)
  next = Reunion { title: @title.heading(), is_title_typed: @title.is_typed, plan, handouts }
  if not reunion.replace_with(next) { return }

  discard()
  navigation.go_to(:desk)
}
