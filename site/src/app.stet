import site
import widgets/dialog
import widgets/shortcuts
import widgets/tabs
import widgets/toasts
import widgets/tooltips
import ./desk { Screen }
import ./project_files
import ./rules/project { Project }
import ./store
import ./views/first_steps { FirstSteps }
import ./views/girders_screen { GirdersScreen }
import ./views/open_dialog { OpenDialog }
import ./views/piers_screen { PiersScreen }
import ./views/runs_screen { RunsScreen }
import ./views/spans_screen { SpansScreen }
import ./views/tolerances_screen { TolerancesScreen }
import ./views/order_screen { OrderScreen }
import ./views/plan_screen { PlanScreen }
import ./views/top_bar { TopBar }

// These cover every handler on every screen. What's saved is written in just two ways: by a change
// that Project.revise has passed, to a project that can be read, or by putting another in its
// place.
claim never uses Storage.set except [store.save, store.start_over]
claim before Storage.set(_, _, _) { may_change_project() or may_replace_project() }

claim before Storage.set_if_unchanged(_, _, _, _) { may_change_project() or may_replace_project() }

// Only New, Open and Sample replace the project, and only after a yes if there's work to lose.
claim never uses store.start_over except [
  project_files.start_empty,
  project_files.open,
  project_files.start_sample,
]

claim before store.start_over(_) { may_replace_project() }

spec fn may_change_project() -> Bool {
  store.finds_unreadable returned false and Project.revise returned _
}

spec fn may_replace_project() -> Bool {
  store.has_work returned false or dialog.confirm returned true
}

const config = site.Config { base: "./" }

type Command = undo | redo | cancel

live commands: List<shortcuts.Command<Command>> = [
  shortcuts.Command { id: :undo, label: "Undo", keys: "mod+z" },
  shortcuts.Command { id: :redo, label: "Redo", keys: "mod+shift+z" },
  shortcuts.Command { id: :cancel, label: "Cancel the trial", keys: "escape" },
]

fn run(command: Command) {
  match command {
    :undo => desk.report(() => store.undo())
    :redo => desk.report(() => store.redo())
    :cancel => desk.drop_trial()
  }
}

view Page() {
  var listener = shortcuts.Listener()

  <div
    class="app"
    on.keydown={if @listener.press(event, @commands) is some(command) { run(command) }}
  >
    <TopBar/>
    if store.is_unreadable {
      <p class="alert warning" role="alert">
        "The project that was saved in this browser can't be read, so this is the sample. "
        "Save file downloads what was saved, and New, Open or Sample replaces it."
      </p>
    }
    if store.has_save_failed {
      <p class="alert danger" role="alert">
        "This browser couldn't save your changes. Save the project to a file."
      </p>
    }
    if tolerances_screen.is_unapplied and desk.screen is not :tolerances {
      <p class="alert warning" role="status">
        "What you typed under Tolerances isn't applied yet."
      </p>
    }
    <tabs.Tabs
      id="screens"
      class="screens"
      aria-label="Screens"
      items={Screen.all}
      selected={desk.screen}
      on.select={desk.show(value)}
    >
      view label(screen) { {screen.label} }
    </tabs.Tabs>
    <main>
      <tabs.Panel id="screens">
        match desk.screen {
          :plan => if store.records.spans.is_empty() { <FirstSteps/> } else { <PlanScreen/> }
          :piers => <PiersScreen/>
          :girders => <GirdersScreen/>
          :spans => <SpansScreen/>
          :runs => <RunsScreen/>
          :tolerances => <TolerancesScreen/>
          :order => <OrderScreen/>
        }
      </tabs.Panel>
    </main>
    <OpenDialog/>
    <dialog.ConfirmDialog/>
    <toasts.ToastList/>
    <tooltips.Tooltips/>
  </div>
}
