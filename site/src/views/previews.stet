// Dialogs that show what a large change would do, before it's made.
import widgets/dialog
import ../navigation
import ../reunion
import ../rules/changes { Change }
import ../rules/figures { Figures }
import ../rules/ledger { Ledger }
import ../rules/people { Id }
import ../rules/takeover
import ./pieces { Destinations }

pub view Withdrawal(writer: Id) {
  var successor: Id? = none
  live change = Change.withdraw(writer, @successor)
  live candidates = reunion.ledger.possible_successors(writer)

  person = reunion.ledger.people.get(writer) else return

  <Preview change={@change} title="If {person.name} withdraws" accept="Withdraw">
    view intro(after) {
      <p class="muted">
        "Only this writer's unposted names move. Everyone else keeps the names they have."
      </p>
      if not @candidates.is_empty() {
        <label class="successor">
          "Who takes over"
          <select value={edit @successor}>
            <option value="">"Share them out"</option>
            for id in @candidates { <option value="{id}">{reunion.ledger.name(id)}</option> }
          </select>
        </label>
        <p class="shortfall" role="status">
          if @successor is some(chosen)
              and takeover.shortfall(reunion.ledger, after, writer, chosen) is some(note) {
            {note}
          }
        </p>
      }
    }
  </Preview>
}

pub view FreshSharing() {
  <Preview change={:share_afresh} title="If the class is shared out afresh" accept="Share out">
    view intro(_) {
      <p class="muted">
        "Pinned pairs and posted letters stay as they are, and forbidden pairs stay apart. Any other "
        "name may move."
      </p>
    }
  </Preview>
}

view Preview(change: Change, title: Str, accept: Str, intro: view(Ledger)) {
  live after = change.applied_to(reunion.current)
  live moved = changes.moved(reunion.ledger, @after.ledger)

  fn confirm() {
    navigation.close()
    reunion.make(change)
  }

  <dialog.Dialog aria-label={title} class="slip" on.close={navigation.close()}>
    <header>
      <h2>{title}</h2>
      intro(@after.ledger)
      <Comparison before={figures.of(reunion.ledger)} after={figures.of(@after.ledger)}/>
    </header>
    <div class="scrolls">
      if @moved.is_empty() { <p>"No names would move."</p> }
      <Destinations plan={@after} names={@moved}/>
    </div>
    <footer>
      <button autofocus on.click={navigation.close()}>"Leave it as it is"</button>
      <button class="primary" on.click={confirm()}>{accept}</button>
    </footer>
  </dialog.Dialog>
}

view Comparison(before: Figures, after: Figures) {
  <dl class="comparison">
    <div><dt>"Have a writer"</dt><dd>"{before.placed} → {after.placed}"</dd></div>
    <div><dt>"Knew their writer"</dt><dd>"{before.known} → {after.known}"</dd></div>
    <div><dt>"Long-silent each"</dt><dd>"{before.silent_each()} → {after.silent_each()}"</dd></div>
  </dl>
}
