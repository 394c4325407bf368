// Each writer's letters as a pile of envelopes. The long-silent are at the bottom of every pile,
// so a fair sharing shows as a level band of red.
import ../navigation
import ../reunion
import ../rules/people { Id }

// These are in pixels. Taller piles are pressed closer together, to keep to the height.
const widest_step = 14.0
const most_height = 200.0

pub view Piles() {
  live writers = reunion.ledger.active_writers()
  live tallest = @writers.map(writer => places(writer)).max() else 1
  live step = min(widest_step, most_height / F64(@tallest))

  if @writers.is_empty() { return }
  <figure class="paper">
    <div class="piles" style.--step="{@step}px">
      for writer in @writers { <Pile writer={writer}/> }
    </div>
    <figcaption>
      <span><span class="envelope silent"></span>"silent since graduation"</span>
      <span><span class="envelope"></span>"still in touch"</span>
      <span><span class="envelope spare"></span>"offered, and to spare"</span>
    </figcaption>
  </figure>
}

// However much someone offers, they can't write more letters than there are people.
fn places(writer: Id) -> Int {
  min(reunion.ledger.people[writer].offer, reunion.ledger.size())
}

view Pile(writer: Id) {
  ledger = reunion.ledger
  person = ledger.people.get(writer) else return
  names = ledger.names_of(writer).sorted_by(id => ledger.people[id].is_silent)

  <div class="pile">
    <div
      class="envelopes"
      role="img"
      aria-label="{names.size} of {person.offer}, with {ledger.silent_load(writer)} long-silent"
    >
      for place in names.size..places(writer) { <span class="envelope spare"></span> }
      for id in names {
        <span
          class="envelope"
          class.silent={ledger.people[id].is_silent}
          class.fresh={reunion.just_moved.has(id)}
          data-tip={ledger.name(id)}
        ></span>
      }
    </div>
    <button
      class="plain owner"
      aria-label="{person.name}'s page"
      on.click={navigation.show_pages(:one(writer))}
    >
      {person.name}
    </button>
  </div>
}
