import ./analysis { analyze }
import ./helpers { constant, known, lab_with }

// Compares one reading, which is uncertain by half a division.
fn agreement(typed: Str, division: F64, accepted: F64) -> Agreement? {
  answer = known(analyze(lab_with([("k", constant(division, typed))], [])).sheet.cell("k", none))
  compare(answer, accepted)?.0
}

test "a result that's off by exactly twice its uncertainty agrees" {
  expect agreement("9.80", 0.01, 9.79) == :agrees
}

test "the verdict is the one that whole numbers give" (start: u16, places: u8) {
  place = -Int(places % 20)
  for divisions in Int(start)..Int(start) + 5 {
    for quarters in -8..=8 {
      accepted = F64.from_decimal(100 * divisions + 25 * quarters, place - 2)
      expect agreement("{divisions}e{place}", F64.from_decimal(1, place), accepted)
        == match quarters.abs() {
          0..=4 => Agreement.agrees
          5 | 6 => :doubtful
          else => :disagrees
        }
    }
  }
}
