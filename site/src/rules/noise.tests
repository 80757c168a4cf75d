// What's 0 on paper is 0 here, and not a float's noise.
import random
import ./analysis { analyze }
import ./experiment { Graph }
import ./helpers { known, lab_with, reading }
import ./quantity { Quantity }
import ./wording
import ./working
import ./worksheet { Cell }

test "a right angle doesn't spoil the line" {
  var lab = lab_with(
    [("n", reading(0.0)), ("a", reading(1.0)), ("s", :formula("sin(rad(a))"))],
    ["3 | 19", "5 | 42", "7 | 90"],
  )
  lab.graph = Graph { x: 1, y: 3 }
  found = analyze(lab)

  // The sines are 0.326, 0.669 and 1.
  expect found.fit?.slope.value.is_near(0.168, 0.002) == true
  expect wording.amount(found.points[2].y, :usual) == "1"
}

test "repeats that average to the zero error are 0" {
  lab = lab_with([("x", reading(0.1, zero_error: 0.15)), ("u", :formula("1 / x"))], ["0.1 0.2"])
  expect analyze(lab).sheet.cell("u", 0) == :wrong("This divides by zero.")
}

fn typed(hundredths: Int) -> Text { (F64(hundredths) / 100.0).to_fixed(2) }

// Returns a formula's cell and its working, where x's drawn repeats and zero error come to exactly
// this many hundredths.
fn worked(text: Str, hundredths: Int, seed: u32) -> (Cell, Text) {
  var rng = random.new(seed)
  zero_error = rng.below(2) * (rng.below(400) - 200)
  var errors = List.filled_by(rng.below(5), _ => rng.below(60) - 30)
  errors.push(-errors.sum())
  lab = lab_with(
    [("x", reading(0.01, zero_error: F64(zero_error) / 100.0)), ("f", :formula(text))],
    [errors.map(error => typed(hundredths + zero_error + error)).join(" ")],
  )
  sheet = worksheet.work_out(lab)
  sums = working.steps(lab, sheet, 0).flat_map(step => step.lines.map(line => line.sum))
  (sheet.cell("f", 0), sums.join("\n"))
}

fn quantity_of(text: Str, hundredths: Int, seed: u32) -> Quantity {
  known(worked(text, hundredths, seed).0)
}

test "a value or a slope is 0 just where it is on paper" (seed: u32, quarter_turns: i8) {
  turns = Int(quarter_turns) / 8
  (angle, is_upright) = (9000 * turns, turns % 2 != 0)
  for nudge in [0, 1] {
    is_exact = nudge == 0
    (sine, cosine) = (
      quantity_of("sin(rad(x))", angle + nudge, seed),
      quantity_of("cos(rad(x))", angle + nudge, seed),
    )
    (crossing, turning) = if is_upright { (cosine, sine) } else { (sine, cosine) }
    expect (crossing.value == 0.0) == is_exact and crossing.uncertainty() > 0.0
    expect (turning.uncertainty() == 0.0) == is_exact
    tangent = worked("tan(rad(x))", angle + nudge, seed).0
    expect (tangent is :wrong(_)) == (is_exact and is_upright)
    expect (tangent is :known(found) and found.value == 0.0) == (is_exact and not is_upright)
    expect (quantity_of("x", nudge, seed).value == 0.0) == is_exact
    expect (quantity_of("ln(x)", 100 + nudge, seed).value == 0.0) == is_exact
    expect (quantity_of("log(x / 2.3)", 230 + nudge, seed).value == 0.0) == is_exact
  }

  expect not worked("x", 0, seed).1.contains("10⁻¹")
}

test "a small angle isn't noise" {
  for function in ["sin", "tan"] {
    expect quantity_of("{function}(x * 1e-20)", 100, 0).value.is_near(1e-20, 1e-30)
  }
}
