// Small pieces that several views share.
import icons { Icon }
import ../navigation
import ../reunion
import ../rules/figures
import ../rules/people { Id, Person }
import ../rules/plan { Plan }
import ../rules/ties
import ../rules/unplaced

// A dot of sealing wax, which marks the long-silent wherever they're named.
pub view Seal() {
  <span class="seal" role="img" aria-label="long-silent"></span>
}

pub view Name(person: Person) {
  <span class="name">{person.name}</span>
  if person.is_silent { <Seal/> }
}

// A name that opens the classmate's dialog.
pub view NameButton(id: Id) {
  person = reunion.ledger.people.get(id) else return

  <span class="line">
    <button class="plain name" on.click={navigation.open(:classmate(id))}>{person.name}</button>
    if person.is_silent { <Seal/> }
    if reunion.ledger.pinned.has(id) {
      <span class="pin" role="img" aria-label="pinned"><Icon name={icons.pin}/></span>
    }
  </span>
}

// A name that has a writer, with the reason, and a box to tick once its letter is posted.
pub view PlacedName(id: Id) {
  person = reunion.ledger.people.get(id) else return

  <div class="entry" class.moved={reunion.just_moved.has(id)}>
    <div class="addressee">
      <NameButton id={id}/>
      <label class="postmark">
        "posted"
        <input
          type="checkbox"
          aria-label="Posted to {person.name}"
          checked={reunion.ledger.posted.has(id)}
          on.change={reunion.make(if checked { :post(id) } else { :unpost(id) })}
        />
      </label>
    </div>
    <ReasonText plan={reunion.current} id={id}/>
  </div>
}

// Whether a writer's page is still the one that they were handed.
pub view PageStanding(writer: Id) {
  standing = reunion.standings.get(writer) else return

  <small class="standing {standing.name}">{standing.label}</small>
}

// Why a classmate has their writer, or has none.
pub view ReasonText(plan: Plan, id: Id) {
  ledger = plan.ledger
  person = ledger.people.get(id) else return

  if ledger.writers[id] is some(writer) {
    <span class="reason" class.stranger={not figures.knew_their_writer(ledger, id)}>
      {ties.reason(ledger.people[writer], person)}
    </span>
  } else {
    <span class="reason">{unplaced.reason(plan, id).text}</span>
  }
}

// Where each of these names is in a plan.
pub view Destinations(plan: Plan, names: [Id]) {
  <ul class="destinations">
    for id in names {
      person = plan.ledger.people.get(id) else continue
      <li>
        <span class="line"><Name person={person}/></span>
        <span class="muted" role="img" aria-label="goes to">"→"</span>
        <span class="entry">
          if plan.ledger.writers[id] is some(writer) {
            <span class="heir">{plan.ledger.name(writer)}</span>
          } else {
            <span class="heir danger">"Unplaced"</span>
          }
          <ReasonText plan={plan} id={id}/>
        </span>
      </li>
    }
  </ul>
}
