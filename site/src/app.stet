import widgets/shortcuts { Command }
import widgets/toasts
import widgets/tooltips
import ./figure/chart { Chart }
import ./findings { Findings }
import ./inspector { Inspector }
import ./job_sheet { JobSheet }
import ./proposal_dialog { ProposalDialog }
import ./settings { Settings }
import ./state/history
import ./state/moves
import ./state/plan
import ./state/selection
import ./state/store
import ./state/trial
import ./toolbar { Toolbar }
import ./variety_form { VarietyDialog }

// A garden is saved only by a `Change`, whose effects are proved, or by an undo or a redo.
claim never uses Storage.set except [history.make, history.undo, history.redo]

// Each `Change` goes through one of the two functions that report a lost cage.
claim never uses Storage.set except [plan.apply, moves.make, history.undo, history.redo]

// Every save goes through the check that no other tab's work is overwritten.
claim never uses Storage.set except [store.save]

type Shortcut = undo | redo | let_go

const commands: List<Command<Shortcut>> = [
  Command { id: :undo, label: "Undo", keys: "mod+z" },
  Command { id: :redo, label: "Redo", keys: "mod+shift+z" },
  Command { id: :let_go, label: "Let go", keys: "escape" },
]

fn run(shortcut: Shortcut) {
  match shortcut {
    :undo => history.undo()
    :redo => history.redo()
    :let_go => if trial.is_running { trial.abandon() } else { selection.set(none) }
  }
}

view Page() {
  var listener = shortcuts.Listener()

  <div
    class="manual"
    class.has-selection={selection.id is not none}
    on.keydown={if @listener.press(event, commands) is some(id) { run(id) }}
  >
    <header>
      <hgroup>
        <h1>"Flowering Overlap Planner"</h1>
        <p>
          "Varieties of one species cross if they flower together. "
          "Keep them apart, and the seed comes true."
        </p>
      </hgroup>
      <Toolbar/>
    </header>
    if store.is_unreadable {
      <p class="alert warning" role="alert">
        "The garden saved in this browser couldn’t be read, so this is the sample."
      </p>
    }
    // A file, or a garden that the browser holds, may have a row that the form would refuse.
    if plan.fault is some(fault) {
      <p class="alert warning" role="alert">
        "The warnings may be wrong until you edit “{fault.variety}”. {fault.problem.advice}"
      </p>
    }
    <Settings/>
    <main>
      <Chart/>
      <aside>
        if selection.id is some(id) and plan.garden.plantings.get(id) is some(planting) {
          <Inspector key={id} id={id} planting={planting}/>
        }
        <Findings/>
      </aside>
      <JobSheet/>
    </main>
    <footer>
      <b>"Note."</b>
      " The supplied timings are illustrative, so correct them from your own records. "
      "Pollen from a neighbor’s garden isn’t counted, and a caged crop may need pollinating by hand."
    </footer>
    <VarietyDialog/>
    <ProposalDialog/>
    <toasts.ToastList/>
    <tooltips.Tooltips/>
  </div>
}
