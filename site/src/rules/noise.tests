// What's 0 on paper is 0 here, and not a float's noise.
import ./analysis { analyze }
import ./experiment { Graph }
import ./helpers { lab_with, reading }
import ./wording

test "a right angle doesn't spoil the line" {
  var lab = lab_with(
    [("n", reading(0.0)), ("a", reading(1.0)), ("s", :formula("sin(rad(a))"))],
    ["3 | 19", "5 | 42", "7 | 90"],
  )
  lab.graph = Graph { x: 1, y: 3 }
  found = analyze(lab)

  // The sines are 0.326, 0.669 and 1.
  expect found.fit?.slope.value.is_near(0.168, 0.002) == true
  expect wording.amount(found.points[2].y, :usual) == "1"
}

test "repeats that average to the zero error are 0" {
  lab = lab_with([("x", reading(0.1, zero_error: 0.15)), ("u", :formula("1 / x"))], ["0.1 0.2"])
  expect analyze(lab).sheet.cell("u", 0) == :wrong("This divides by zero.")
}
