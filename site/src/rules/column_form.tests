test "a division and a zero error keep every figure, however often the form is saved" (
  division: F64,
  zero_error: F64,
) {
  if not (division.is_finite() and zero_error.is_finite()) { return }

  var lab = Experiment("Test")
  ColumnForm {
    sort: :reading,
    symbol: "x",
    division: "{division.abs()}",
    zero_error: "{zero_error}",
  }.save(edit lab)

  wanted = Instrument { division: division.abs(), zero_error }
  expect lab.columns[0].instrument() == wanted
  ColumnForm.of(lab, lab.columns[0]).save(edit lab)
  expect lab.columns[0].instrument() == wanted
}

test "an accuracy keeps every figure, or is refused if it's negative" (percent: F64, fixed: F64) {
  var lab = Experiment("Test")
  form = ColumnForm {
    sort: :constant,
    symbol: "x",
    division: "1",
    percent: "{percent}",
    fixed: "{fixed}",
  }

  if not [percent, fixed].all(it => it.is_finite() and it >= 0.0) {
    expect form.save(edit lab) fails Mistake { .. }
    return
  }

  form.save(edit lab)
  ColumnForm.of(lab, lab.columns[0]).save(edit lab)
  expect lab.columns[0].instrument() == Instrument { division: 1.0, percent, fixed }
}

// A step names one of four columns, so that they often meet.
type Slot = Int where 0 <= it < 4
type Edit = save(Slot, same_as: Slot?, settings: u8) | rename(Slot) | delete(Slot)

// A plain model, in which each instrument's settings are kept once.
data Model { instruments: List<u8> = [], on: Map<Int, Int> = Map(), ids: Map<Int, Int> = Map() }

fn filled(form: ColumnForm, settings: u8) -> ColumnForm {
  ColumnForm {
    ..form,
    unit: "u{settings % 2}",
    division: "{settings % 3}",
    zero_error: "{settings % 4}",
    percent: "{settings % 5}",
    fixed: "{settings % 6}",
  }
}

fn Model.form_of(self, lab: Experiment, slot: Int) -> ColumnForm {
  if lab.column(@ids.get(slot)) is some(column) { return ColumnForm.of(lab, column) }
  ColumnForm { sort: if slot % 2 == 0 { :reading } else { :constant }, symbol: "c{slot}" }
}

fn Model.save(edit self, edit lab: Experiment, slot: Int, same_as: Int?, settings: u8) {
  other = if same_as is some(it) and it != slot and @on.has(it) { same_as } else { none }
  var form = filled(@form_of(lab, slot), settings)
  form.same_as = other.map(it => @ids[it])
  form.save(edit lab)
  if form.id is none { @ids[slot] = lab.columns[lab.columns.size - 1].id }

  if other is some(it) {
    if @on.get(slot) == @on[it] { @instruments[@on[it]] = settings }
    @on[slot] = @on[it]
  } else {
    @on[slot] = @instruments.size
    @instruments.push(settings)
  }
}

test "columns join, leave and change an instrument as a plain model says" (edits: List<Edit>) {
  var lab = Experiment("Test"), model = Model {}
  for step in edits {
    match step {
      :save(slot, same_as, settings) => model.save(edit lab, slot, same_as, settings)
      :rename(slot) => if model.on.has(slot) {
        form = model.form_of(lab, slot)
        ColumnForm { ..form, symbol: form.symbol + "x" }.save(edit lab)
      }
      :delete(slot) => if model.ids.swap_remove(slot) is some(id) {
        lab.remove_column(id)
        _ = model.on.swap_remove(slot)
      }
    }

    for slot, instrument in model.on {
      form = model.form_of(lab, slot)
      expect form == filled(form, model.instruments[instrument])
      column = lab.column(form.id) else panic("it hasn't been deleted")
      sharers = model.on.keys().filter(it => it != slot and model.on[it] == instrument)
      expect lab.sharing_with(column).map(it => it.id).sorted()
        == sharers.map(it => model.ids[it]).sorted()
    }
  }
}

test "a column can't join one that's gone, or a formula" {
  var lab = Experiment("Test")
  ColumnForm { sort: :formula, symbol: "f", formula: "1" }.save(edit lab)
  for same_as in [1, 2] {
    form = ColumnForm { sort: :reading, symbol: "x", division: "1", same_as }
    expect form.save(edit lab) fails Mistake { .. }
  }
}
