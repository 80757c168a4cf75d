import ./analysis { analyze }
import ./helpers { constant, lab_with }

// Compares one reading, which is uncertain by half a division.
fn agreement(typed: Str, division: F64, accepted: F64) -> Agreement? {
  :known(answer) = analyze(lab_with([("k", constant(division, typed))], [])).sheet.cell("k", none)
    else panic("it has a reading")
  compare(answer, accepted)?.0
}

test "a result that's off by exactly twice its uncertainty agrees" {
  expect agreement("9.80", 0.01, 9.79) == :agrees
}
