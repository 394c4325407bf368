// The page that each writer is given.
import avatar { Avatar }
import icons { Icon }
import widgets/tabs
import widgets/toasts
import ../navigation { Selection }
import ../reunion
import ../rules/people { Id, Kind }
import ../rules/sheet { Entry, Letter, Sheet }
import ./pieces { PageStanding, Seal }

fn sheet_for(writer: Id) -> Sheet {
  ledger = reunion.ledger
  letters = ledger.names_of(writer)
    .map(id => Letter { to: ledger.people[id], is_posted: ledger.posted.has(id) })
  sheet.of(ledger.people[writer], letters, reunion.handed_out.notes(ledger, writer))
}

action copy_text(text: Text) {
  skip if running

  if await Clipboard.write(text) {
    toasts.show("Copied, ready to paste into an email.")
  } else {
    toasts.show("This browser wouldn't copy it.", kind: :error)
  }
}

pub view WriterPages() {
  live writers = reunion.ledger.active_writers()

  live choices = @writers.map(writer => Selection.one(writer)) + [:all, :changed]
  live chosen = if @choices.has(navigation.shown_pages) {
    navigation.shown_pages
  } else {
    @choices[0]
  }

  live shown: List<Id> = match @chosen {
    :one(writer) => [writer]
    :all => @writers
    :changed => reunion.changed_pages
  }

  live sheets = @shown.map(writer => sheet_for(writer))

  if @writers.is_empty() {
    <p class="empty">"There are no writers yet. Choose a name on the desk to enlist one."</p>
    return
  }

  <div class="album">
    <div class="index">
      <tabs.Tabs
        id="writers"
        aria-label="Writers"
        class="writers"
        is_vertical
        items={@choices}
        selected={@chosen}
        on.select={navigation.show_pages(value)}
      >
        view label(choice) {
          match choice {
            :one(writer) => <span class="entry">
              <span>{reunion.ledger.name(writer)}</span><PageStanding writer={writer}/>
            </span>
            :all => <em>"Every page"</em>
            :changed => <em>"Changed pages"</em>
          }
        }
      </tabs.Tabs>
      <div class="row">
        <button class="primary" disabled={@shown.is_empty()} on.click={Window.print()}>
          <Icon name={icons.printer}/>"Print"
        </button>
        <button
          disabled={@shown.is_empty()}
          on.click={copy_text(@sheets.map(it => it.as_text()).join("\n\n"))}
        >
          <Icon name={icons.clipboard}/>"Copy"
        </button>
        <button disabled={@shown.is_empty()} on.click={reunion.hand_out(@shown)}>
          <Icon name={icons.check}/>"Mark as handed out"
        </button>
      </div>
    </div>
    <tabs.Panel id="writers" class="sheets">
      if @shown.is_empty() {
        <p class="empty">"No page has changed since it was handed out."</p>
      }
      for page in @sheets key page.writer { <YearbookPage page={page}/> }
    </tabs.Panel>
  </div>
}

view YearbookPage(page: Sheet) {
  <article class="leaf paper">
    <header>
      <p class="eyebrow">{reunion.title.heading()}</p>
      <p class="from">"Letters from"</p>
      <h2>{page.writer}</h2>
      <div class="flourish"><Icon name={icons.feather}/></div>
      <p class="greeting">{page.greeting()}</p>
      if not page.notes.is_empty() {
        <div class="notes">
          for note in page.notes { <p>{note}</p> }
        </div>
      }
    </header>
    <ul class="portraits">
      for entry in page.entries { <Portrait entry={entry}/> }
    </ul>
  </article>
}

view Portrait(entry: Entry) {
  <li>
    <div class="frame">
      <Avatar name={entry.name} class="cameo"/>
      if entry.kind is some(kind) { <span class="emblem"><Emblem kind={kind}/></span> }
      if entry.is_posted { <span class="postmark">"posted"</span> }
    </div>
    <h3>{entry.name}</h3>
    <p class="reason">{entry.reason}</p>
    <p class="shared">{entry.shared}</p>
    <p class="address">{entry.address}</p>
    if entry.is_silent { <p class="line silence"><Seal/>"silent since graduation"</p> }
  </li>
}

view Emblem(kind: Kind) {
  icon = match kind {
    :staircase => icons.key_round
    :house => icons.house
    :boat => icons.waves
    :choir => icons.music
    :team => icons.trophy
    :society => icons.users
    :subject => icons.book_open
  }

  <Icon name={icon}/>
}
