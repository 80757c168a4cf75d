// A student's table of readings, which carries uncertainty through to a rounded result.
import widgets/dialog
import widgets/shortcuts { Command }
import widgets/toasts
import widgets/tooltips
import ./bench
import ./rules/experiment { Experiment }
import ./rules/readings
import ./views/column_dialog { ColumnDialog }
import ./views/graph { Graph }
import ./views/observations { Observations }
import ./views/readings_table
import ./views/result { Result }
import ./views/retakes
import ./views/top_bar { TopBar }
import ./views/worked_row { WorkedRow }

// Only the student's own controls exclude a reading, put one back or delete a row.
claim never uses Experiment.set_excluded except [
  retakes.StrayRow,
  retakes.Exclusions,
  readings_table.RowControls,
]

claim never uses Experiment.remove_row except [readings_table.RowControls]
claim never uses readings.with_exclusion except [retakes.ExcludeButton, retakes.Exclusions]

type Shortcut = undo | redo

const commands: List<Command<Shortcut>> = [
  Command { id: Shortcut.undo, label: "Undo", keys: "mod+z" },
  Command { id: Shortcut.redo, label: "Redo", keys: "mod+shift+z" },
]

view Page() {
  var listener = shortcuts.Listener()

  fn press(key: KeyEvent) {
    shortcut = @listener.press(key, commands) else return
    match shortcut {
      :undo => bench.undo()
      :redo => bench.redo()
    }
  }

  <div class="bench" on.keydown={press(event)}>
    <TopBar/>
    if bench.is_unreadable {
      <p class="alert warning" role="alert">
        "The notebook that was saved in this browser can't be read, so this is an example."
      </p>
    }
    <main class="spread">
      <div class="side"><Observations/></div>
      <div class="side"><Result/><Graph/></div>
      <WorkedRow/>
    </main>
    <ColumnDialog/>
    <dialog.ConfirmDialog/>
    <toasts.ToastList/>
    <tooltips.Tooltips/>
  </div>
}
