// A card for each writer, with their names.
import avatar { Avatar }
import icons { Icon }
import ../navigation
import ../reunion
import ../rules/people { Id }
import ./marks { NameButton, Reason }

pub view Board() {
  <section class="stack">
    <header class="row">
      <div>
        <h2>"The writers"</h2>
        <p class="muted">"Choose a name to pin or forbid a pair."</p>
      </div>
      <button class="end" on.click={navigation.open(:fresh_sharing)}>
        <Icon name={icons.shuffle}/>"Share out afresh…"
      </button>
    </header>
    <div class="cards">
      for writer in reunion.ledger.active_writers() {
        <WriterCard writer={writer}>
          <ul class="names">
            for id in reunion.ledger.names_of(writer) { <li><NameRow id={id}/></li> }
          </ul>
        </WriterCard>
      }
    </div>
  </section>
}

view WriterCard(writer: Id, children: view()) {
  person = reunion.ledger.people.get(writer) else return

  <article class="writer paper" aria-label="{person.name}'s names">
    <header>
      <Avatar name={person.name} class="cameo"/>
      <div>
        <h3>{person.name}</h3>
        <small class="load muted">
          "{reunion.ledger.load(writer)} of {person.offer.with_noun("letter", "letters")} · "
          "{reunion.ledger.silent_load(writer)} long-silent"
        </small>
      </div>
    </header>
    children()
    <footer>
      <OfferStepper writer={writer}/>
      <button
        class="ghost small"
        aria-label="Withdraw {person.name}"
        on.click={navigation.open(:withdrawal(writer))}
      >
        "Withdraw…"
      </button>
    </footer>
  </article>
}

view OfferStepper(writer: Id) {
  person = reunion.ledger.people.get(writer) else return

  <div class="line">
    <button
      class="icon small ghost"
      aria-label="One letter fewer for {person.name}"
      disabled={not reunion.current.can_lower_offer(writer)}
      on.click={reunion.make(:lower_offer(writer))}
    >
      <Icon name={icons.minus}/>
    </button>
    <small>"Offers {person.offer}"</small>
    <button
      class="icon small ghost"
      aria-label="One more letter for {person.name}"
      on.click={reunion.make(:raise_offer(writer))}
    >
      <Icon name={icons.plus}/>
    </button>
  </div>
}

view NameRow(id: Id) {
  <div class="entry" class.moved={reunion.just_moved.has(id)}>
    <NameButton id={id}/>
    <Reason plan={reunion.current} id={id}/>
  </div>
}
