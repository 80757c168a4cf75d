// The page's state: the saved notebook, and all that's worked out from its open experiment.
import storage
import extra/undo { History }
import widgets/toasts
import ./rules/analysis
import ./rules/examples { Example }
import ./rules/experiment { Experiment }
import ./rules/notebook { Notebook }

// Readings can't be taken again once the apparatus is put away, so they go in the area that
// survives a crash.
live store = storage.slot(
  "notebook",
  Notebook(Example.wire.experiment()),
  area: :unsent,
  on.outside_change: accept_outside_change(),
)

var history = History<Notebook>.new(max_steps: 200)

// Counts the changes that other tabs have made. A dialog that was opened before one is out of date.
pub var edition = 0

var chosen_row = 0

pub live book = @store.value
pub live lab: Experiment = @book.open()
pub live found = analysis.analyze(@lab)
pub live can_undo = @history.can_undo()
pub live can_redo = @history.can_redo()
pub live is_unreadable = @store.is_unreadable

pub live worked_row: Int? = if @lab.rows.is_empty() {
  none
} else {
  min(@chosen_row, @lab.rows.size - 1)
}

// The blank row at the end of the table has nothing to work through.
pub fn choose_row(row: Int) {
  if row < @lab.rows.size { @chosen_row = row }
}

// Every change goes through here, and is one step for Undo.
pub fn change_book<E>(make_change: pure fn(edit Notebook) fails E) fails E {
  before = @store.change(saved => {
    was = copy saved
    make_change(edit saved)
    was
  })

  if before == @store.value { return }

  @history.record(before)
  offer_undo.stop()
}

pub fn change<E>(make_change: pure fn(edit Experiment) fails E) fails E {
  change_book(saved => {
    var changed = copy saved.open()
    make_change(edit changed)
    saved.replace_open(changed)
  })
}

pub fn undo() {
  var restored = copy @store.value
  if @history.undo(edit restored) { @store.set(restored) }
  offer_undo.stop()
}

pub fn redo() {
  var restored = copy @store.value
  if @history.redo(edit restored) { @store.set(restored) }
}

// The toast goes at the next change, since its Undo would then take back the wrong thing.
pub action offer_undo(news: Text) {
  restart if running

  if await toasts.show_with_button(news, "Undo") { undo() }
}

// Undo would now erase the other tab's work.
fn accept_outside_change() {
  @history.clear()
  offer_undo.stop()
  @edition += 1
}
