import test_tabs { BrowserTab, css, open_tab, role }
import ../page_helpers {
  add_constant, add_formula, add_readings, enter, math_texts, new_experiment, notes_on, row_values,
  send_to_partner, set_accuracy, set_instrument, worked_lines,
}

with test_tabs

test "a new column of readings uses its division and zero error" {
  tab = open_tab("/")
  add_readings(tab, "w", "0.2", zero_error: "-0.4")
  enter(tab, "w in row 1", "3")
  expect row_values(tab, 1).last() == "3.40 ± 0.10"
}

test "a single measurement joins the constants" {
  tab = open_tab("/")
  add_constant(tab, "h", "1", "12")
  expect tab.texts(css(".constants .amount")).last() == "12.0 ± 0.5"
}

test "a reading used twice in a formula is one measurement" {
  tab = open_tab("/")
  add_formula(tab, "a", "x + x")
  add_formula(tab, "b", "ε * L - x")
  expect row_values(tab, 1)[4..] == ["0.80 ± 0.10", "0"]
}

test "a mistake keeps the form open with what was typed, and Cancel changes nothing" {
  tab = open_tab("/")
  tab.click("Change x")
  tab.type("Smallest division", "-1")
  tab.click("Save")
  expect tab.has_text(role(:alert), "Give the smallest division")
  tab.type("Symbol", "m")
  tab.click("Save")
  expect tab.texts(role(:alert)) == ["m is already in use."]
  tab.click("Cancel")
  tab.click("Change x")
  expect tab.value("Smallest division") == "0.1" and tab.value("Zero error") == "0.2"
}

test "a formula can't need itself, or something that isn't there" {
  tab = open_tab("/")
  tab.click("Change A")
  tab.type(role(:field, "Formula"), "2 * ")
  tab.click("Add σ to the formula")
  tab.click("Save")
  expect tab.texts(role(:alert)) == ["A depends on a formula that needs its own value."]
  tab.type(role(:field, "Formula"), "D^2")
  tab.click("Save")
  expect tab.texts(role(:alert)) == ["Nothing is called D."]
}

test "formulas follow a new symbol, and say when a deleted one is missing" {
  tab = open_tab("/")
  tab.click("Change x")
  tab.type("Symbol", "e")
  tab.click("Save")
  expect tab.is_visible("= e / L") and row_values(tab, 1)[3] == "0.147 ± 0.018"
  tab.click("Change e")
  tab.click("Delete")
  expect tab.is_visible("Nothing is called e.") and row_values(tab, 1).size == 2
}

test "the preview shows how a formula is read" {
  tab = open_tab("/")
  tab.click("Formula")
  tab.type(role(:field, "Formula"), "(m - (x - 1)) * (-L)^2 / (2*pi)")
  expect math_texts(tab, ".preview") == ["((m−(x−1))×(−L)^2)/(2×π)"]
}

test "the sine of an angle in degrees gets a warning" {
  tab = open_tab("/")
  add_readings(tab, "i", "1", unit: "°")
  add_formula(tab, "a", "sin(rad(i)) + cos(i * pi / 180)")
  expect not tab.is_visible("i is in degrees, so write rad(i).")
  add_formula(tab, "b", "2 * sin(i / 2)")
  expect tab.is_visible("i is in degrees, so write rad(i).")
}

test "a column that's brought back while another is being added keeps its readings" {
  tab = open_tab("/")
  add_readings(tab, "w", "1")
  enter(tab, "w in row 1", "5")
  tab.click("Change w")
  tab.click("Delete")
  tab.click(role(:button, "Formula"))
  tab.click(role(:button, "Undo"))
  tab.type("Symbol", "q")
  tab.type(role(:field, "Formula"), "2 * m")
  tab.click("Add")
  expect row_values(tab, 1)[4..] == ["5.0 ± 0.5", "1.00 ± 0.02"]
}

test "adding a column leaves every other as it was, whatever is undone meanwhile" {
  deleted = each("L", "x", "ε")
  (button, field) = each(("Readings", "Smallest division"), ("Formula", "Formula"))
  tab = open_tab("/")
  (headings, values) = (tab.texts(css(".column-heading")), row_values(tab, 1))
  tab.click("Change {deleted}")
  tab.click("Delete")
  tab.click(role(:button, button))
  tab.type("Symbol", "q")
  tab.type(role(:field, field), "2")
  tab.click(role(:button, "Undo"))
  tab.click("Add")
  expect tab.texts(css(".column-heading")).filter(it => not it.starts_with("q")) == headings
  expect tab.is_visible("Change q") and row_values(tab, 1) == values
}

test "an accuracy is in a column's cells and its heading, until Undo" {
  tab = new_experiment()
  add_readings(tab, "V", "0.01", zero_error: "2")
  enter(tab, "V in row 1", "10.00")
  set_accuracy(tab, "V", percent: "1", fixed: "0.02")
  expect row_values(tab, 1) == ["8.00 ± 0.08"]
  expect notes_on(tab, "V") == ["division 0.01, zero +2", "accuracy 1% and ± 0.02"]
  tab.click("Undo last change")
  expect row_values(tab, 1) == ["8.000 ± 0.005"]
    and notes_on(tab, "V") == ["division 0.01, zero +2"]
}

test "a given value is measured once, and isn't called a count" {
  tab = open_tab("/")
  tab.click("Measured once")
  expect tab.is_visible(
    "A given value, such as a 5% resistor, is measured once with a division of 0."
  )
  tab.type("Symbol", "R")
  tab.type("Smallest division", "0")
  tab.type("Percent accuracy", "5")
  tab.type(role(:field, "Readings"), "470")
  tab.click("Add")
  expect tab.texts(css(".constants .amount")).last() == "470 ± 20"
  expect notes_on(tab, "R") == ["accuracy 5%"]
  set_accuracy(tab, "R")
  expect tab.texts(css(".constants .amount")).last() == "470" and notes_on(tab, "R") == ["counted"]
}

test "an accuracy that isn't a number of 0 or more is refused, by its field's name" {
  tab = open_tab("/")
  for field in ["Percent accuracy", "Fixed accuracy"] {
    tab.click("Change x")
    for typed in ["-1", "abc", "0,5"] {
      tab.type(field, typed)
      tab.click("Save")
      expect tab.has_text(role(:alert), "Give the {field.lower_ascii()} as a number of 0 or more")
    }

    tab.click("Cancel")
  }

  expect tab.is_disabled("Undo last change") and tab.is_visible("A made-up example")
}

// A is measured once and B is read in rows, on one thermometer that's good to ± 1.
fn two_temperatures() -> BrowserTab {
  tab = new_experiment()
  tab.click("Measured once")
  tab.type("Symbol", "A")
  tab.type("Unit", "°C")
  tab.type("Smallest division", "0.1")
  tab.type("Fixed accuracy", "1")
  tab.type(role(:field, "Readings"), "20.0")
  tab.click("Add")
  add_readings(tab, "B", "5", unit: "K")
  enter(tab, "B in row 1", "25.0")
  set_instrument(tab, "B", "A")
  tab
}

test "columns share an instrument until one leaves, through a deletion, Undo, a reload and a file" {
  tab = two_temperatures()
  tab.click("Change B")
  expect tab.has_text(role(:dialog), "changes it in A too.")
  tab.type("Zero error", "0.5")
  tab.click("Save")
  expect tab.texts(css(".constants .amount")) == ["19.5 ± 1.0"]

  tab.click(role(:button, "Readings"))
  tab.type("Symbol", "C")
  tab.type("Same instrument as", "A")
  expect tab.has_text(role(:dialog), "zero error and accuracy of A and B.")
  tab.click("Add")
  enter(tab, "C in row 1", "30.0")
  add_formula(tab, "D", "C - B")
  shared: List<Text> = ["24.5 ± 1.0", "29.5 ± 1.0", "5.00 ± 0.07"]
  expect row_values(tab, 1) == shared
  expect notes_on(tab, "C")
    == ["division 0.1, zero +0.5", "accuracy ± 1", "same instrument as A and B"]

  tab.click("Change A")
  tab.click("Delete")
  expect row_values(tab, 1) == shared and notes_on(tab, "B")[2..] == ["same instrument as C"]
  set_instrument(tab, "C", "An instrument of its own")
  expect row_values(tab, 1) == ["24.5 ± 1.0", "29.5 ± 1.0", "5.0 ± 1.4"]
  expect notes_on(tab, "C") == ["division 0.1, zero +0.5", "accuracy ± 1"]

  tab.click("Undo last change")
  expect row_values(tab, 1) == shared
  tab.reload()
  expect row_values(tab, 1) == shared
  partner = send_to_partner(tab)
  expect row_values(partner, 1) == shared
}

test "a form shows the settings that it would take, and its own if the choice is taken back" {
  tab = open_tab("/")
  tab.click("Change m")
  expect tab.texts(css("dialog option")) == ["An instrument of its own", "L", "d", "x"]
  fields = ["Unit", "Smallest division", "Zero error", "Percent accuracy"]
  tab.type("Percent accuracy", "3")
  for (same_as, shown) in [("d", "mm 0.01 0.02 0"), ("x", "mm 0.1 0.2 0")] {
    tab.type("Same instrument as", same_as)
    expect fields.map(field => tab.value(field)).join(" ") == shown
    expect fields.all(field => tab.is_disabled(field))
  }

  tab.type("Same instrument as", "An instrument of its own")
  expect fields.map(field => tab.value(field)).join(" ") == "kg 0.02 0 3"
}

test "a shared accuracy has one line in the working, unless it cancels" {
  tab = two_temperatures()
  add_formula(tab, "S", "A + B")
  add_formula(tab, "D", "B - A")
  expect worked_lines(tab, 3)[2..]
    == ["Fixed accuracy of A and B: 2 × 1 = 2", "Together: √(0.05² + 0.05² + 2²) = 2"]
  expect worked_lines(tab, 4) == [
    "|∂D/∂A| δA: 1 × 0.05 = 0.05",
    "|∂D/∂B| δB: 1 × 0.05 = 0.05",
    "Together: √(0.05² + 0.05²) = 0.0707",
  ]
}

test "a mistake is in sight, even if the form is taller than the screen" {
  tab = open_tab("/")
  tab.resize(360, 560)
  tab.click("Change L")
  tab.type("Percent accuracy", "-1")
  tab.press("enter")
  box = tab.bounding_box(role(:alert))
  expect box.y >= 0.0 and box.y + box.height <= 560.0
}
