// The page's state: the saved notebook, and all that's worked out from its open experiment.
import storage
import ./rules/analysis
import ./rules/examples { Example }
import ./rules/experiment { Experiment }
import ./rules/notebook { Notebook }

// Readings can't be typed again once the apparatus is put away, so they go in the area that
// survives a crash.
live store = storage.slot("notebook", Notebook(Example.wire.experiment()), area: :unsent)

pub live book = @store.value
pub live lab: Experiment = @book.open()
pub live found = analysis.analyze(@lab)

pub fn change_book<E>(make_change: pure fn(edit Notebook) fails E) fails E {
  @store.change(make_change)
}

pub fn change<E>(make_change: pure fn(edit Experiment) fails E) fails E {
  change_book(book => {
    var changed = copy book.open()
    make_change(edit changed)
    book.replace_open(changed)
  })
}
