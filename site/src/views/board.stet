// A card for each writer, with their names.
import avatar { Avatar }
import icons { Icon }
import extra/sortable
import ../navigation
import ../reunion
import ../rules/people { Id }
import ./moving { name_mover }
import ./pieces { PageStanding, PlacedName }

pub view Board() {
  live writers = reunion.ledger.active_writers()
  live mover = name_mover(@writers)

  <section class="stack" on.mount={@mover.listen_for_drops()}>
    <header class="row">
      <div>
        <h2>"The writers"</h2>
        <p class="muted">"Choose a name to pin or forbid a pair, or drag it to another writer."</p>
      </div>
      <button class="end" on.click={navigation.open(:fresh_sharing)}>
        <Icon name={icons.shuffle}/>"Share out afresh…"
      </button>
    </header>
    <div class="cards">
      for index, writer in @writers key writer {
        <WriterCard writer={writer}>
          <sortable.Column
            board={@mover.board}
            index={index}
            label={reunion.ledger.name(writer)}
            class="names"
          >
            view row(name) { <PlacedName id={name.id}/> }
          </sortable.Column>
        </WriterCard>
      }
    </div>
  </section>
}

view WriterCard(writer: Id, children: view()) {
  person = reunion.ledger.people.get(writer) else return

  <article class="writer paper" aria-label="{person.name}'s names" data-writer={writer}>
    <header>
      <Avatar name={person.name} class="cameo"/>
      <div>
        <h3>{person.name}</h3>
        <small class="load muted">
          "{reunion.ledger.load(writer)} of {person.offer.with_noun("letter", "letters")} · "
          "{reunion.ledger.silent_load(writer)} long-silent"
        </small>
        <p class="muted"><small>"Page "</small><PageStanding writer={writer}/></p>
      </div>
    </header>
    if reunion.ledger.load(writer) == 0 {
      <p class="reason">"No names yet. Drag one here, or share out afresh."</p>
    }
    children()
    <PostedCount writer={writer}/>
    <footer>
      <OfferStepper writer={writer}/>
      <button
        class="ghost small"
        aria-label="Withdraw {person.name}"
        on.click={navigation.open(:withdrawal(writer))}
      >
        "Withdraw…"
      </button>
    </footer>
  </article>
}

view PostedCount(writer: Id) {
  person = reunion.ledger.people.get(writer) else return
  (posted, load) = (reunion.ledger.posted_load(writer), reunion.ledger.load(writer))

  <div class="posting">
    <small class="sent">"{posted} of {load} posted"</small>
    <button
      class="ghost small"
      aria-label="Mark all posted for {person.name}"
      disabled={posted == load}
      on.click={reunion.make(:post_all(writer))}
    >
      "Mark all posted"
    </button>
  </div>
}

view OfferStepper(writer: Id) {
  person = reunion.ledger.people.get(writer) else return

  <div class="line">
    <button
      class="icon small ghost"
      aria-label="One letter fewer for {person.name}"
      disabled={not reunion.current.can_lower_offer(writer)}
      on.click={reunion.make(:lower_offer(writer))}
    >
      <Icon name={icons.minus}/>
    </button>
    <small>"Offers {person.offer}"</small>
    <button
      class="icon small ghost"
      aria-label="One more letter for {person.name}"
      on.click={reunion.make(:raise_offer(writer))}
    >
      <Icon name={icons.plus}/>
    </button>
  </div>
}
