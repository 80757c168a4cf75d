test "a division and a zero error keep every figure, however often the form is saved" (
  division: F64,
  zero_error: F64,
) {
  if not (division.is_finite() and zero_error.is_finite()) { return }

  var lab = Experiment("Test")
  ColumnForm {
    sort: :reading,
    symbol: "x",
    division: "{division.abs()}",
    zero_error: "{zero_error}",
  }.save(edit lab)

  wanted = Instrument { division: division.abs(), zero_error }
  expect lab.columns[0].instrument() == wanted
  ColumnForm.of(lab.columns[0]).save(edit lab)
  expect lab.columns[0].instrument() == wanted
}
