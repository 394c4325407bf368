// A card for each writer, with their names.
import avatar { Avatar }
import browser
import icons { Icon }
import extra/sortable
import ../navigation
import ../reunion
import ../rules/people { Id }
import ./marks { Letter, PageStanding }

data Entry { id: Id, name: Text }

fn entries(writer: Id) -> List<Entry> {
  reunion.ledger.names_of(writer).map(id => Entry { id, name: reunion.ledger.name(id) })
}

// The writer whose card is on top at this point of the window.
fn writer_at(x: F64, y: F64) -> Id? {
  card = try document.element_from_point(x, y)?.closest("[data-writer]")
  Id.of(try card.get_attribute("data-writer")?.to_int())
}

pub view Board() {
  live writers = reunion.ledger.active_writers()
  live lists = @writers.map(writer => entries(writer))
  live board = sortable.board(@lists, entry => entry.id, entry => entry.name, on.move: drop(value))

  // The writer and the name under a pointer that's being let go.
  var landing: (Id, Id)? = none

  // Names keep to the roster's order, so a move within one card means nothing.
  fn move_to(writer: Id, classmate: Id) {
    if reunion.ledger.writers[classmate] != writer { reunion.make(:pin(writer, classmate)) }
  }

  // This is only for the keys and for tapping. Of a drag, the board reports the nearest list,
  // wherever the pointer is, and reports nothing if that's where the name began.
  fn drop(move: sortable.Move<Id>) {
    if not @board.is_pressed { move_to(@writers[move.to.list], move.id) }
  }

  fn landing_of(release: browser.PointerEvent) -> (Id, Id)? {
    if not @board.is_pressed { return none }
    dragged = try @board.planned?.id
    (try writer_at(release.client_x, release.client_y), dragged)
  }

  // The card is found before the board hears of a release, while the name is still held. If it's
  // held afterward too, the release was another finger's.
  fn watch_releases() {
    window.on_pointerup(release => @landing = landing_of(release), capture: true)
    window.on_pointerup(_ => {
      (writer, classmate) = @landing.take() else return
      if not @board.is_pressed { move_to(writer, classmate) }
    })
  }

  <section class="stack" on.mount={watch_releases()}>
    <header class="row">
      <div>
        <h2>"The writers"</h2>
        <p class="muted">"Choose a name to pin or forbid a pair, or drag it to another writer."</p>
      </div>
      <button class="end" on.click={navigation.open(:fresh_sharing)}>
        <Icon name={icons.shuffle}/>"Share out afresh…"
      </button>
    </header>
    <div class="cards">
      for index, writer in @writers key writer {
        <WriterCard writer={writer}>
          <sortable.Column
            board={@board}
            index={index}
            label={reunion.ledger.name(writer)}
            class="names"
          >
            view row(entry) { <Letter id={entry.id}/> }
          </sortable.Column>
        </WriterCard>
      }
    </div>
  </section>
}

view WriterCard(writer: Id, children: view()) {
  person = reunion.ledger.people.get(writer) else return

  <article class="writer paper" aria-label="{person.name}'s names" data-writer={writer}>
    <header>
      <Avatar name={person.name} class="cameo"/>
      <div>
        <h3>{person.name}</h3>
        <small class="load muted">
          "{reunion.ledger.load(writer)} of {person.offer.with_noun("letter", "letters")} · "
          "{reunion.ledger.silent_load(writer)} long-silent"
        </small>
        <p class="muted"><small>"Page "</small><PageStanding writer={writer}/></p>
      </div>
    </header>
    if reunion.ledger.load(writer) == 0 {
      <p class="reason">"No names yet. Drag one here, or share out afresh."</p>
    }
    children()
    <PostedCount writer={writer}/>
    <footer>
      <OfferStepper writer={writer}/>
      <button
        class="ghost small"
        aria-label="Withdraw {person.name}"
        on.click={navigation.open(:withdrawal(writer))}
      >
        "Withdraw…"
      </button>
    </footer>
  </article>
}

view PostedCount(writer: Id) {
  person = reunion.ledger.people.get(writer) else return
  (posted, load) = (reunion.ledger.posted_load(writer), reunion.ledger.load(writer))

  <div class="posting">
    <small class="sent">"{posted} of {load} posted"</small>
    <button
      class="ghost small"
      aria-label="Mark all posted for {person.name}"
      disabled={posted == load}
      on.click={reunion.make(:post_all(writer))}
    >
      "Mark all posted"
    </button>
  </div>
}

view OfferStepper(writer: Id) {
  person = reunion.ledger.people.get(writer) else return

  <div class="line">
    <button
      class="icon small ghost"
      aria-label="One letter fewer for {person.name}"
      disabled={not reunion.current.can_lower_offer(writer)}
      on.click={reunion.make(:lower_offer(writer))}
    >
      <Icon name={icons.minus}/>
    </button>
    <small>"Offers {person.offer}"</small>
    <button
      class="icon small ghost"
      aria-label="One more letter for {person.name}"
      on.click={reunion.make(:raise_offer(writer))}
    >
      <Icon name={icons.plus}/>
    </button>
  </div>
}
