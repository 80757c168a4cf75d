// The student's experiments, of which one is always open.
import json { Json }
import ./experiment { Experiment }
import ./rounding { Figures }

// `figures` is kept here and not in an experiment, so that no calculation can see it.
pub type Notebook {
  pub readonly experiments: List<Experiment>,
  pub readonly open_at: Int,
  pub figures: Figures = :usual,
}
  claim 0 <= @open_at < @experiments.size

pub Notebook is Json

pub fn Notebook.new(first: Experiment) -> Notebook { Notebook { experiments: [first], open_at: 0 } }

pub fn blank() -> Experiment { Experiment("") }

pub fn Notebook.open(self) -> read Experiment { @experiments[@open_at] }

pub fn Notebook.change_open<E>(edit self, make_change: pure fn(edit Experiment) fails E) fails E {
  make_change(edit @experiments[@open_at])
}

pub fn Notebook.turn_to(edit self, at: Int) {
  if 0 <= at < @experiments.size { @open_at = at }
}

// Opens another experiment, and keeps all the rest.
pub fn Notebook.add(edit self, lab: Experiment) {
  claim identical(@experiments, old @experiments + [lab]) and @open_at == @experiments.size - 1

  @experiments.push(lab)
  @open_at = @experiments.size - 1
}

pub fn Notebook.remove_open(edit self) {
  _ = @experiments.remove(@open_at)
  if @experiments.is_empty() { @experiments.push(blank()) }
  @open_at = max(@open_at - 1, 0)
}

test "one experiment is always open" {
  var book = Notebook(Experiment("A"))
  book.add(Experiment("B"))
  book.add(Experiment("C"))
  book.turn_to(1)
  book.remove_open()
  expect book.experiments.map(lab => lab.title) == ["A", "C"] and book.open().title == "A"
  book.remove_open()
  book.remove_open()
  expect book.experiments == [blank()]
}
