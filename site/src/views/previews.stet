// Dialogs that show what a large change would do, before it's made.
import widgets/dialog
import ../navigation
import ../reunion
import ../rules/changes { Change }
import ../rules/people { Id }
import ./marks { Destinations }

pub view Withdrawal(writer: Id) {
  person = reunion.ledger.people.get(writer) else return

  <Preview change={:withdraw(writer)} title="If {person.name} withdraws" accept="Withdraw">
    "Only this writer's names move. Everyone else keeps the names they have."
  </Preview>
}

view Preview(change: Change, title: Str, accept: Str, children: view()) {
  live after = change.applied_to(reunion.current)
  live moved = changes.moved(reunion.ledger, @after.ledger)

  fn confirm() {
    navigation.close()
    reunion.make(change)
  }

  <dialog.Dialog aria-label={title} class="slip" on.close={navigation.close()}>
    <header>
      <h2>{title}</h2>
      <p class="muted">children()</p>
    </header>
    <div class="scrolls">
      if @moved.is_empty() { <p>"No names would move."</p> }
      <Destinations plan={@after} names={@moved}/>
    </div>
    <footer>
      <button autofocus on.click={navigation.close()}>"Leave it as it is"</button>
      <button class="primary" on.click={confirm()}>{accept}</button>
    </footer>
  </dialog.Dialog>
}
