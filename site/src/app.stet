import icons { Icon }
import router
import widgets/dialog
import widgets/shortcuts
import widgets/tabs
import widgets/toasts
import widgets/tooltips
import ./draft
import ./navigation { Section }
import ./reunion
import ./rules/changes { Change }
import ./rules/revision
import ./rules/unplaced
import ./views/class_list { ClassList }
import ./views/classmate { Classmate }
import ./views/desk { Desk }
import ./views/editor { Editor }
import ./views/pages { WriterPages }
import ./views/previews

// Apart from Undo and Redo, no control goes around the claims of these three functions.
claim before reunion.save_as_step(next) {
  any Change.applied_to returned changed { identical(next.plan, changed) }
    or any revision.plan_for returned revised { identical(next.plan, revised) }
    or any reunion.with_pages_handed_out returned marked { identical(next, marked) }
}

claim never uses reunion.save except [reunion.save_as_step, reunion.step_back, reunion.step_forward]
claim never uses Storage.set except [reunion.save]

// No other view can give a forbidden pair as the reason that someone is unplaced.
claim never uses unplaced.Reason.in_confidence except [Classmate]

task guard_unsaved_work {
  run while draft.has_unsaved_work or reunion.has_failed_to_save

  await router.ask_before_leaving("Leave, and lose what isn't saved?")
}

type Shortcut = undo | redo

view Page() {
  var listener = shortcuts.Listener()
  live commands = [
    shortcuts.Command { id: Shortcut.undo, label: "Undo", keys: "mod+z" },
    shortcuts.Command { id: Shortcut.redo, label: "Redo", keys: "mod+shift+z" },
  ]

  fn press(key: KeyEvent) {
    match @listener.press(key, @commands) else return {
      :undo => reunion.step_back()
      :redo => reunion.step_forward()
    }
  }

  <div class="app light" on.keydown={press(event)}>
    <header id="top" class="masthead">
      <p class="eyebrow">{reunion.title.heading()}</p>
      <h1>"Who Writes " <em>"to"</em> " Whom"</h1>
      <p class="muted">"A letter for everyone in the class, from someone who knew them."</p>
    </header>
    <Toolbar/>
    <main>
      <tabs.Panel id="sections" class="section">
        match navigation.section {
          :desk => <Desk/>
          :pages => <WriterPages/>
          :class_list => <ClassList/>
          :roster => <Editor/>
        }
      </tabs.Panel>
    </main>
    <Overlay/>
    <dialog.ConfirmDialog/>
    <toasts.ToastList/>
    <tooltips.Tooltips/>
  </div>
}

view Toolbar() {
  <div class="toolbar">
    <tabs.Tabs
      id="sections"
      aria-label="Sections"
      items={Section.all}
      selected={navigation.section}
      on.select={navigation.go_to(value)}
    >
      view label(section) { {section.label} }
    </tabs.Tabs>
    <div class="history">
      <button
        class="ghost"
        aria-label="Undo"
        disabled={not reunion.can_undo}
        on.click={reunion.step_back()}
      >
        <Icon name={icons.undo_2}/><span class="wide-only">"Undo"</span>
      </button>
      <button
        class="ghost"
        aria-label="Redo"
        disabled={not reunion.can_redo}
        on.click={reunion.step_forward()}
      >
        <Icon name={icons.redo_2}/><span class="wide-only">"Redo"</span>
      </button>
    </div>
  </div>
}

view Overlay() {
  overlay = navigation.overlay else return

  match overlay {
    :classmate(id) => <Classmate id={id}/>
    :fresh_sharing => <previews.FreshSharing/>
    :withdrawal(writer) => <previews.Withdrawal writer={writer}/>
  }
}
