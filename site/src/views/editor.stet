// Where a roster is pasted in, checked and corrected.
import uploads
import extra/code_view
import widgets/toasts
import ../draft
import ../reunion
import ../rules/people { Kind }
import ../rules/roster { Problem, Roster }
import ../rules/titles
import ../rules/warnings
import ../rules/wording

const example = """
  Name,Letters,Silent,Staircase,Choir
  Ann Lee,8,,B (1); D (2-3),Chapel Choir (1)
  Bob Roy,,yes,D (2)
  """

action open_file(file: File) {
  queue if running

  if await Files.read_text(file) is some(text) {
    draft.fill_from_file(text)
  } else {
    toasts.show("That file isn't UTF-8 text. Copy its rows and paste them here.", kind: :error)
  }
}

fn mark_for(problem: Problem) -> code_view.Mark {
  lines = draft.text.lines()
  code_view.Mark { line: problem.line, start: 0, end: lines.get(problem.line - 1)?.size else 0 }
}

pub view Editor() {
  <div class="editor">
    <uploads.DropZone class="fields" on.files={for file in value { open_file(file) }}>
      <label>
        "Title on the writers' pages"
        <input
          value={draft.title.text}
          placeholder={titles.untitled}
          on.input={draft.set_title(value)}
        />
      </label>
      <RosterField/>
      <div class="row">
        <uploads.FileButton
          accept=".csv,.tsv,.txt"
          multiple={false}
          on.files={for file in value { open_file(file) }}
        >
          "Open a CSV file"
        </uploads.FileButton>
        <button on.click={draft.fill_with_invented()}>"Fill with the invented class"</button>
        <button class="ghost" disabled={not draft.is_edited} on.click={draft.discard()}>
          "Discard edits"
        </button>
      </div>
      <div class="verdict paper stack">
        match draft.reading {
          :good(found) => <Summary found={found}/>
          :bad(problem) if draft.text.is_blank() => <p>{problem.message}</p>
          :bad(problem) => <p class="danger" role="alert">
            "Line {problem.line}: {problem.message}"
          </p>
        }
      </div>
    </uploads.DropZone>
    <Guide/>
  </div>
}

view RosterField() {
  // The field needs a var of its own, which follows the draft when a file or a button replaces it.
  var text = draft.text
  live marks: List<code_view.Mark> = if draft.reading is :bad(problem) {
    [mark_for(problem)]
  } else {
    []
  }

  task follow_draft {
    restart on draft.text

    @text = draft.text
  }

  <code_view.CodeField
    aria-label="Rows of the roster"
    placeholder={example}
    value={edit @text}
    marks={@marks}
    on.input={draft.set_text(@text)}
  />
}

view Summary(found: Roster) {
  live offers = found.people.map(person => person.offer).filter(offer => offer > 0)
  live losses = warnings.for_roster(reunion.ledger, found.people)

  <p class="count">
    "{found.people.size.with_noun("classmate", "classmates")}, "
    "{found.people.count(person => person.is_silent)} long-silent, and "
    "{@offers.size.with_noun("volunteer", "volunteers")} offering "
    "{@offers.sum().with_noun("letter", "letters")}."
  </p>
  if not found.ignored_columns.is_empty() {
    <p class="warning">"Columns that won't be used: {wording.listed(found.ignored_columns)}."</p>
  }
  if not found.vague_columns.is_empty() {
    <p class="warning">
      "Under {wording.listed(found.vague_columns)}, an entry such as “yes”, or years alone, makes "
      "no tie. The group needs naming."
    </p>
  }
  for i, warning in @losses key i { <p class="danger">{warning}</p> }
  <div class="row">
    <button
      class="primary"
      disabled={not draft.has_changes}
      on.click={draft.adopt(keeps_pairs: true)}
    >
      if draft.staying == 0 { "Use this roster" } else { "Use it, and keep the present pairs" }
    </button>
    if draft.staying > 0 {
      <button disabled={not draft.has_changes} on.click={draft.adopt(keeps_pairs: false)}>
        "Use it, and share out afresh"
      </button>
    }
  </div>
}

view Guide() {
  <aside>
    <h2>"The roster"</h2>
    <p>"Paste from a spreadsheet, with headings in the first row. It stays in this browser."</p>
    <h3>"Name"</h3>
    <p>"Everyone in the class, volunteers too. This is the only column that has to be there."</p>
    <h3>"Letters"</h3>
    <p>"How many a volunteer has offered to write."</p>
    <h3>"Silent"</h3>
    <p>"“yes” for anyone not heard from since graduation."</p>
    <h3>{Kind.all.map(kind => kind.heading).join(", ")}</h3>
    <p>
      "Give the years of study in brackets, as in " <code>"B (1); D (2-3)"</code>
      ". With no years, it lasted throughout."
    </p>
    <p>
      "Name the group. An entry such as “yes”, or years alone, makes a tie only under Boat and "
      "Choir. A single letter or digit does name a staircase or a house."
    </p>
    <p>
      "A semicolon, or a comma outside brackets, separates entries. Years belong only to the entry "
      "that they follow, so in " <code>"Chess, Drama (2, 4)"</code> " they're for Drama. "
      "Where commas also separate the columns, put quotes around such a cell."
    </p>
    <p>
      "That means a name with a comma in it is read as two, so leave its comma out. Subject is the "
      "exception: “Politics, Philosophy and Economics” is one subject, so put a semicolon between two."
    </p>
    <h3>"Address"</h3>
    <p>"This is printed on the writer's page."</p>
    <h2>"How pairs are chosen"</h2>
    <p>
      "First the long-silent are spread as evenly as the offers allow. Then as many people as "
      "possible get a writer they knew, and then the closest ties win. Each shared year scores "
      "{wording.listed(Kind.all.map(kind => "{kind.points} for a {kind.name}"))}."
    </p>
  </aside>
}
