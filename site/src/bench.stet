// The page's state: the saved notebook, and all that's worked out from its open experiment.
import storage
import extra/undo { History }
import widgets/toasts
import ./rules/analysis
import ./rules/examples { Example }
import ./rules/experiment { Experiment }
import ./rules/notebook { Notebook }

// Readings can't be taken again once the apparatus is put away, so they go in the area that
// survives a crash.
live store = storage.slot(
  "notebook",
  Notebook(Example.wire.experiment()),
  area: :unsent,
  on.outside_change: accept_outside_change(),
)

var history = History<Notebook>.new(max_steps: 200)

// Counts the changes that other tabs have made. A dialog that was opened before one is out of date.
pub var edition = 0

var chosen_row = 0

// `row` is none in a constant.
pub type Field = title | cell(column: Int, row: Int?)

// What's being typed, and hasn't been kept yet.
data Draft { field: Field, text: Text }
var draft: Draft? = none

const typing_pause = 800ms

pub live book = @store.value
pub live lab: Experiment = @book.open()
pub live found = analysis.analyze(@lab)
pub live can_undo = @history.can_undo() or @draft is not none
pub live can_redo = @history.can_redo()
pub live is_unreadable = @store.is_unreadable

pub live worked_row: Int? = if @lab.rows.is_empty() {
  none
} else {
  min(@chosen_row, @lab.rows.size - 1)
}

// The blank row at the end of the table has nothing to work through.
pub fn choose_row(row: Int) {
  if row < @lab.rows.size { @chosen_row = row }
}

pub fn draft_in(field: Field) -> Text? {
  if @draft is some(draft) and draft.field == field { draft.text } else { none }
}

// A draft is kept after a pause in the typing, or before any other change. Keeping it at each key
// would plot half a number. Keeping it as its field loses the focus would move the page in the
// middle of a click, which would then miss.
pub action type_in(field: Field, text: Text) {
  restart if running

  if @draft is some(draft) and draft.field != field { keep_draft() }
  @draft = Draft { field, text }
  offer_undo.stop()
  await sleep(typing_pause)
  keep_draft()
}

// A page that's out of sight may be closed or frozen before the pause is over.
task keep_draft_on_leaving {
  loop {
    await Window.wait_for(["blur", "visibilitychange", "pagehide"])
    keep_draft()
  }
}

pub fn keep_draft() {
  typed = @draft.take() else return
  take_step(saved => saved.change_open(open => match typed.field {
    :title => open.title = copy typed.text
    :cell(column, row) => open.set_cell(column, row, typed.text)
  }))
}

pub fn change_book<E>(make_change: pure fn(edit Notebook) fails E) fails E {
  keep_draft()
  take_step(make_change)
}

pub fn change<E>(make_change: pure fn(edit Experiment) fails E) fails E {
  change_book(saved => saved.change_open(make_change))
}

// Every change goes through here, and is one step for Undo.
fn take_step<E>(make_change: pure fn(edit Notebook) fails E) fails E {
  before = @store.change(saved => {
    was = copy saved
    make_change(edit saved)
    was
  })

  if before == @store.value { return }

  @history.record(before)
  offer_undo.stop()
}

pub fn undo() {
  keep_draft()
  var restored = copy @store.value
  if @history.undo(edit restored) { @store.set(restored) }
  offer_undo.stop()
}

pub fn redo() {
  keep_draft()
  var restored = copy @store.value
  if @history.redo(edit restored) { @store.set(restored) }
}

// The toast goes at the next change or typing, since its Undo would then take back the wrong thing.
pub action offer_undo(news: Text) {
  restart if running

  if await toasts.show_with_button(news, "Undo") { undo() }
}

// Undo would now erase the other tab's work.
fn accept_outside_change() {
  @history.clear()
  offer_undo.stop()
  @edition += 1
}
