// The reunion that's being planned, which is saved in the browser.
import json { Json }
import storage
import extra/undo { History }
import widgets/toasts
import ./navigation
import ./rules/changes { Change }
import ./rules/handouts { Handouts }
import ./rules/invented
import ./rules/messages
import ./rules/people { Id }
import ./rules/plan { Plan }
import ./rules/titles { Title }

// This is the saved form, in which a Title takes two fields. The rest of the page has only the
// Title, which `title` reads from them and `replace_with` writes.
pub data Reunion {
  title: Text,
  is_title_typed: Bool = false,
  plan: Plan,
  handouts: Handouts = Handouts(),
}

pub Reunion is Json

live store = storage.slot("reunion", first_reunion(), on.outside_change: forget_the_past())

var history = History<Reunion>.new(max_steps: 100)

// The names that the latest change moved, which the desk highlights.
pub var just_moved = List<Id>()

// A real class that was saved under earlier rules may have the invented title.
pub live title = Title {
  text: @store.value.title,
  is_typed: @store.value.is_title_typed,
}.unless_borrowed(@ledger.people)

pub live current = @store.value.plan
pub live ledger = @current.ledger
pub live handed_out = @store.value.handouts

pub live standings =
  Map.of(@ledger.active_writers(), writer => (writer, @handed_out.standing(@ledger, writer)))

pub live changed_pages = @standings.keys().filter(writer => @standings[writer] == :changed)
pub live is_invented = @title.heading() == invented.title and invented.is_most_of(@ledger.people)
pub live is_unreadable = @store.is_unreadable
pub live has_failed_to_save = @store.has_failed
pub live can_undo = @history.can_undo()
pub live can_redo = @history.can_redo()

fn first_reunion() -> Reunion {
  Reunion { title: invented.title, plan: invented.shared_out() }
}

// After another tab's change, Undo would erase its work, and an open dialog may be out of date.
fn forget_the_past() {
  @history.clear()
  @just_moved = []
  navigation.close()
}

// A tab that has been asleep may not have heard of another's change, and mustn't save over it.
fn is_up_to_date() -> Bool {
  shown = copy @store.value
  @store.read_again()
  if @store.value == shown { return true }
  toasts.show("This was changed in another tab. Have a look, and try again.", kind: :warning)
  false
}

fn save(next: Reunion) {
  after = next.plan.ledger
  is_same_class = after.people.map(it => it.name) == @ledger.people.map(it => it.name)
  @just_moved = if is_same_class { changes.moved(@ledger, after) } else { [] }
  @store.set(next)
}

fn save_as_step(next: Reunion) {
  if next == @store.value { return }
  @history.record(@store.value)
  save(next)
}

pub fn make(change: Change) {
  if not is_up_to_date() { return }
  if change.refusal(@current) is some(why) {
    return toasts.show(messages.refusal(why, @ledger), kind: :warning)
  }

  plan = change.applied_to(@current)

  // A tick speaks for itself, and a message might cover the next box.
  is_only_a_tick = change is :post(_) | :unpost(_) and plan.ledger.writers == @ledger.writers
  if not is_only_a_tick { toasts.show(messages.report(change, @ledger, plan.ledger)) }
  save_as_step(Reunion { ..@store.value, plan })
}

pub fn hand_out(writers: List<Id>) {
  if not is_up_to_date() { return }
  save_as_step(with_pages_handed_out(@store.value, writers))
  toasts.show("{writers.size.with_noun("page is", "pages are")} marked as handed out.")
}

fn with_pages_handed_out(take marked: Reunion, writers: [Id]) -> Reunion {
  claim identical(result.plan, old marked.plan)

  marked.handouts.record(marked.plan.ledger, writers)
  marked
}

// Returns false if another tab's change got in the way.
pub fn replace_with(new_title: Title, plan: Plan, handouts: Handouts) -> Bool {
  if not is_up_to_date() { return false }
  save_as_step(Reunion {
    title: new_title.heading(),
    is_title_typed: new_title.is_typed,
    plan,
    handouts,
  })

  true
}

pub fn step_back() {
  if not is_up_to_date() { return }
  var reunion = copy @store.value
  if @history.undo(edit reunion) { save(reunion) }
}

pub fn step_forward() {
  if not is_up_to_date() { return }
  var reunion = copy @store.value
  if @history.redo(edit reunion) { save(reunion) }
}
