// The parts of the desk that only show when there's something in them.
import ../reunion
import ../rules/people { Id }
import ./pieces { Destinations, NameButton, PlacedName, ReasonText }

pub view Unplaced() {
  live names = reunion.ledger.names_of(none)

  if @names.is_empty() { return }
  <section class="tray unplaced paper">
    <h2>"{@names.size} unplaced"</h2>
    <p class="muted">"Raise a writer's offer, or choose any classmate's name to enlist them."</p>
    <ul>
      for id in @names {
        <li class="entry">
          <NameButton id={id}/>
          <ReasonText plan={reunion.current} id={id}/>
        </li>
      }
    </ul>
  </section>
}

pub view Withdrawn() {
  if reunion.ledger.withdrawn.size == 0 { return }
  <section class="stack">
    <h2>"Withdrawn, and who inherited"</h2>
    <div class="bequests">
      for writer, names in reunion.ledger.withdrawn key writer {
        name = reunion.ledger.name(writer)
        <article class="tray withdrawn paper">
          <header class="row">
            <h3>{name}</h3>
            <button
              class="small end"
              aria-label="Bring back {name}"
              on.click={reunion.make(:reinstate(writer))}
            >
              "Bring back"
            </button>
          </header>
          if names.is_empty() { <p class="muted">"They had no names to pass on."</p> }
          <Destinations plan={reunion.current} names={names}/>
          <AlreadyPosted writer={writer}/>
        </article>
      }
    </div>
  </section>
}

view AlreadyPosted(writer: Id) {
  live names = reunion.ledger.names_of(writer)

  if @names.is_empty() { return }
  <h4 class="sent">"{@names.size} already posted"</h4>
  <ul class="kept">
    for id in @names { <li><PlacedName id={id}/></li> }
  </ul>
}

// This starts folded, in case a volunteer is looking over the officer's shoulder.
pub view KeptApart() {
  if reunion.ledger.forbidden.size == 0 { return }
  <details class="apart">
    <summary>"Private notes"</summary>
    <p class="muted">"These pairs are kept apart. No writer's page says so."</p>
    <ul>
      for pair in reunion.ledger.forbidden key pair {
        names = "{reunion.ledger.name(pair.0)} and {reunion.ledger.name(pair.1)}"
        <li class="row">
          <span>{names}</span>
          <button
            class="small end"
            aria-label="Allow {names}"
            on.click={reunion.make(:allow(pair.0, pair.1))}
          >
            "Allow"
          </button>
        </li>
      }
    </ul>
  </details>
}
