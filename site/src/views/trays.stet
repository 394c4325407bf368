// The parts of the desk that only show when there's something in them.
import ../reunion
import ./marks { Destinations, Name, Reason }

pub view Unplaced() {
  live names = reunion.ledger.names_of(none)

  if @names.is_empty() { return }
  <section class="tray unplaced paper">
    <h2>"{@names.size} unplaced"</h2>
    <ul>
      for id in @names {
        person = reunion.ledger.people.get(id) else continue
        <li class="entry">
          <span class="line"><Name person={person}/></span>
          <Reason plan={reunion.current} id={id}/>
        </li>
      }
    </ul>
  </section>
}

pub view Withdrawn() {
  if reunion.ledger.withdrawn.size == 0 { return }
  <section class="stack">
    <h2>"Withdrawn, and who inherited"</h2>
    <div class="bequests">
      for writer, names in reunion.ledger.withdrawn key writer {
        name = reunion.ledger.name(writer)
        <article class="tray withdrawn paper">
          <header class="row">
            <h3>{name}</h3>
            <button
              class="small end"
              aria-label="Bring back {name}"
              on.click={reunion.make(:reinstate(writer))}
            >
              "Bring back"
            </button>
          </header>
          if names.is_empty() { <p class="muted">"They had no names to pass on."</p> }
          <Destinations plan={reunion.current} names={names}/>
        </article>
      }
    </div>
  </section>
}
