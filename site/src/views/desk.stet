// The officer's own view of the whole class.
import ../draft
import ../navigation
import ../reunion
import ../rules/figures
import ./board { Board }
import ./piles { Piles }
import ./trays

pub view Desk() {
  <div class="desk">
    if reunion.is_unreadable {
      <p class="alert danger" role="alert">"The class that was saved here couldn't be read."</p>
    }
    if reunion.is_invented {
      <p class="welcome muted">
        "This class is invented, so try anything. "
        <button class="link" on.click={draft.start_blank()}>"Paste in your own roster"</button>
      </p>
    }
    <Totals/>
    <Piles/>
    <trays.Unplaced/>
    <Board/>
    <trays.Withdrawn/>
    <trays.KeptApart/>
  </div>
}

view Totals() {
  live totals = figures.of(reunion.ledger)

  <dl class="totals">
    <div>
      <dt>"classmates have a writer"</dt><dd>"{@totals.placed} of {reunion.ledger.size()}"</dd>
    </div>
    <div><dt>"will hear from someone they knew"</dt><dd>"{@totals.known}"</dd></div>
    <div>
      <dt>"of the {@totals.silent} long-silent to each writer"</dt>
      <dd class="silent">{@totals.silent_each()}</dd>
    </div>
    <div>
      <dt>
        if @totals.spare == 1 { "letter to spare" } else { "letters to spare" }
      </dt>
      <dd>"{@totals.spare}"</dd>
    </div>
  </dl>
  <p class="progress">
    "{@totals.posted} of {reunion.ledger.size()}, and {@totals.silent_posted} of the "
    "{@totals.silent} long-silent, have been posted a letter."
  </p>
  if not reunion.changed_pages.is_empty() {
    <p class="resend">
      <button class="link" on.click={navigation.show_pages(:changed)}>
        "{reunion.changed_pages.size.with_noun("page has", "pages have")} changed since being "
        "handed out"
      </button>
    </p>
  }
}
