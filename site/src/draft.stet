// The roster that's being edited. It's kept while the officer looks at the other sections.
import widgets/dialog
import ./navigation
import ./reunion
import ./rules/invented
import ./rules/ledger { Ledger }
import ./rules/revision
import ./rules/roster { Problem, Roster }
import ./rules/titles { Title }

pub type Reading = good(Roster) | bad(Problem)

// Until they're edited, the rows and the title follow the class that's in use.
var edited_text: Text? = none
var title_edits = titles.Edits {}

// Rows that are just as a file or the invented class gave them can be had again.
var are_rows_typed = false

pub live is_edited = @edited_text is not none or @title_edits.typed is not none

pub live has_unsaved_work =
  not (@edited_text else "").is_blank() or not (@title_edits.typed?.text else "").is_blank()

pub live text = @edited_text else roster.write(reunion.ledger.people)
pub live reading = read(@text, reunion.ledger)

// Even an unedited roster has something new if the saved class was read by earlier rules.
pub live has_changes =
  @is_edited or (@reading is :good(found) and found.people != reunion.ledger.people)

// How many of the draft's people are in the class that's in use.
pub live staying = if @reading is :good(found) {
  revision.count_staying(reunion.ledger, found.people)
} else {
  0
}

pub live title = if @reading is :good(found) {
  titles.for_roster(found.people, @staying, reunion.title, @title_edits)
} else {
  @title_edits.typed else reunion.title
}

fn read(source: Str, present: Ledger) -> Reading {
  found = roster.read(source) catch problem { return :bad(problem) }
  if revision.refusal(present, found) is some(problem) { :bad(problem) } else { :good(found) }
}

pub fn set_text(typed: Str) { (@edited_text, @are_rows_typed) = (typed, true) }

pub fn set_title(typed: Str) {
  @title_edits = titles.Edits { typed: Title { text: typed, is_typed: true } }
}

pub fn start_blank() {
  if not @is_edited {
    @edited_text = ""
    set_title("")
  }

  navigation.go_to(:roster)
}

pub fn fill_from_file(rows: Text) { ask_and_replace(rows, is_invented: false) }

pub fn fill_with_invented() { ask_and_replace(invented.roster_text, is_invented: true) }

// Undo doesn't reach the draft, so typed rows aren't dropped without asking.
action ask_and_replace(rows: Text, is_invented: Bool) {
  queue if running

  if @are_rows_typed and not @text.is_blank() {
    is_sure = await dialog.confirm(
      "Drop your edits to the roster?",
      accept: "Drop them",
      decline: "Keep them",
      is_destructive: true,
    )
    if not is_sure { return }
  }

  (@edited_text, @are_rows_typed) = (rows, false)
  if is_invented { @title_edits.has_filled_in_invented = true }
}

pub fn discard() {
  (@edited_text, @are_rows_typed, @title_edits) = (none, false, titles.Edits {})
}

pub fn adopt(keeps_pairs: Bool) {
  :good(found) = @reading else return
  plan = revision.plan_for(reunion.ledger, found.people, keeps_pairs)
  handouts = revision.handouts_for(reunion.ledger, found.people, reunion.handed_out)
  if not reunion.replace_with(@title, plan, handouts) { return }

  discard()
  navigation.go_to(:desk)
}
