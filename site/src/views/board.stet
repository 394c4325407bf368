// A card for each writer, with their names.
import avatar { Avatar }
import ../navigation
import ../reunion
import ../rules/people { Id }
import ./marks { NameButton, Reason }

pub view Board() {
  <section class="stack">
    <h2>"The writers"</h2>
    <div class="cards">
      for writer in reunion.ledger.active_writers() {
        <WriterCard writer={writer}>
          <ul class="names">
            for id in reunion.ledger.names_of(writer) { <li><NameRow id={id}/></li> }
          </ul>
        </WriterCard>
      }
    </div>
  </section>
}

view WriterCard(writer: Id, children: view()) {
  person = reunion.ledger.people.get(writer) else return

  <article class="writer paper" aria-label="{person.name}'s names">
    <header>
      <Avatar name={person.name} class="cameo"/>
      <div>
        <h3>{person.name}</h3>
        <small class="load muted">
          "{reunion.ledger.load(writer)} of {person.offer.with_noun("letter", "letters")} · "
          "{reunion.ledger.silent_load(writer)} long-silent"
        </small>
      </div>
    </header>
    children()
    <footer>
      <button
        class="ghost small"
        aria-label="Withdraw {person.name}"
        on.click={navigation.open(:withdrawal(writer))}
      >
        "Withdraw…"
      </button>
    </footer>
  </article>
}

view NameRow(id: Id) {
  <div class="entry" class.moved={reunion.just_moved.has(id)}>
    <NameButton id={id}/>
    <Reason plan={reunion.current} id={id}/>
  </div>
}
