// One classmate, with every writer who might write to them, to pin or to forbid.
import avatar { Avatar }
import icons { Icon }
import widgets/dialog
import ../navigation
import ../reunion
import ../rules/people { Id, Person }
import ../rules/ties
import ../rules/unplaced
import ../rules/wording
import ./pieces { Seal }

pub view Classmate(id: Id) {
  person = reunion.ledger.people.get(id) else return

  <dialog.Dialog aria-label={person.name} class="slip" on.close={navigation.close()}>
    <header><Profile person={person}/></header>
    if reunion.ledger.writers[id] is none {
      <p>
        <strong class="danger">"Unplaced. "</strong>
        <span class="reason">{unplaced.reason(reunion.current, id).in_confidence()}</span>
      </p>
    }
    if reunion.ledger.posted.has(id) and reunion.ledger.writers[id] is some(writer) {
      <p>"{reunion.ledger.name(writer)} has posted this letter."</p>
    }
    <ul class="candidates scrolls" aria-label="Writers, closest first">
      for writer in closest_writers(id) { <Candidate writer={writer} classmate={id}/> }
    </ul>
    <footer>
      if person.offer == 0 {
        <button class="ghost" on.click={reunion.make(:raise_offer(id))}>
          "Enlist as a writer"
        </button>
      }
      <button class="primary" autofocus on.click={navigation.close()}>"Done"</button>
    </footer>
  </dialog.Dialog>
}

fn closest_writers(classmate: Id) -> List<Id> {
  people = reunion.ledger.people
  reunion.ledger.active_writers()
    .filter(writer => writer != classmate)
    .sorted_by(writer => -ties.strength(people[writer], people[classmate]))
}

view Profile(person: Person) {
  <div class="profile">
    <Avatar name={person.name} class="cameo"/>
    <div>
      <h2>{person.name}</h2>
      if person.is_silent { <p class="line"><Seal/>"Silent since graduation"</p> }
      <p class="life muted">
        {person.pursuits.map(it => wording.with_years(it.title(), it.years)).join(" · ")}
      </p>
    </div>
  </div>
}

view Candidate(writer: Id, classmate: Id) {
  live is_writing = reunion.ledger.writers.get(classmate) == some(some(writer))
  live is_pinned = @is_writing and reunion.ledger.pinned.has(classmate)
  live is_forbidden = reunion.ledger.is_forbidden(writer, classmate)
  live pin_verb = if @is_pinned { "Unpin" } else { "Pin" }
  live forbid_verb = if @is_forbidden { "Allow" } else { "Forbid" }

  fn toggle_pin() {
    reunion.make(if @is_pinned { :unpin(classmate) } else { :pin(writer, classmate) })
  }

  fn toggle_forbidden() {
    reunion.make(if @is_forbidden { :allow(writer, classmate) } else { :forbid(writer, classmate) })
  }

  person = reunion.ledger.people.get(writer) else return
  shared = ties.between(person, reunion.ledger.people.get(classmate) else return)

  <li class.writing={@is_writing} class.forbidden={@is_forbidden}>
    <div class="entry">
      <span class="line">
        <span class="name">{person.name}</span>
        <small class="muted">"{reunion.ledger.load(writer)} of {person.offer}"</small>
        if @is_writing {
          <span class="badge primary">
            if @is_pinned { "pinned" } else { "writing" }
          </span>
        }
      </span>
      <span class="reason">
        if shared.is_empty() { "no tie on record" } else { {shared.map(ties.describe).join("; ")} }
      </span>
    </div>
    <button
      class="small"
      aria-label="{@pin_verb} {person.name}"
      disabled={@is_forbidden}
      on.click={toggle_pin()}
    >
      <Icon name={icons.pin}/>{@pin_verb}
    </button>
    <button
      class="small ghost"
      aria-label="{@forbid_verb} {person.name}"
      on.click={toggle_forbidden()}
    >
      {@forbid_verb}
    </button>
  </li>
}
