// Results from a table in which some rows have just one reading.
import test_tabs { BrowserTab, css, open_tab }
import ../page_helpers {
  add_example, add_formula, add_readings, enter, fill_readings, headline, new_experiment, plot,
  row_values, set_accuracy, worked_lines,
}

with test_tabs

fn pendulum() -> BrowserTab {
  tab = open_tab("/")
  add_example(tab, "Gravity from a pendulum")
  tab
}

fn timing(tab: BrowserTab, row: Int) -> Text { row_values(tab, row)[1] }

test "a lone timing is as uncertain as its column's timings scatter" {
  tab = pendulum()
  tab.click("Exclude t = 38.85 in row 4")
  enter(tab, "t in row 6", each("43.11", "43.11 [42.95] [43.04]"))
  expect timing(tab, 6) == "43.11 ± 0.09" and timing(tab, 5) == "40.12 ± 0.05"
  expect headline(tab) == "g = 9.80 ± 0.04 m/s²"
  expect tab.has_text(css(".remarks"), "Agrees with 9.81")
  expect tab.texts(css(".ranking .source, .ranking .percent"))
    == ["Time for 20 swings t", "95%", "Length L", "5%"]

  enter(tab, "t in row 1", "25.28")
  expect headline(tab) == "g = 9.76 ± 0.04 m/s²"
}

test "a wild cell lends no scatter, and it takes three cells with repeats to lend any" {
  tab = pendulum()
  enter(tab, "t in row 6", "43.11")
  expect timing(tab, 6) == "43.11 ± 0.09" and headline(tab) == "g = 9.79 ± 0.04 m/s²"

  tab.click("Exclude t = 38.85 in row 4")
  for row in [1, 2] { tab.click("Use row {row} in the fit") }
  expect headline(tab) == "g = 9.79 ± 0.09 m/s²"

  tab.click("Use row 3 in the fit")
  expect timing(tab, 6) == "43.110 ± 0.005" and headline(tab) == "g = 9.64 ± 0.08 m/s²"
}

test "the worked row says where a borrowed scatter came from, and the CSV has it" {
  tab = pendulum()
  enter(tab, "t in row 6", "43.11")
  tab.type("Row to work through", "Row 6")
  expect worked_lines(tab, 2)[2] == "Borrowed scatter: s pooled over 4 cells of t = 0.0874"
  expect tab.is_visible("Exclude t = 38.85 in row 4")

  tab.click("Exclude t = 38.85 in row 4")
  expect worked_lines(tab, 2)[2..] == [
    "Borrowed scatter: s pooled over 5 cells of t = 0.0871",
    "Together: √(0.005² + 0.0871²) = 0.0873",
  ]
  tab.click("Export")
  tab.click("Table for a spreadsheet")
  expect tab.downloads()[0].body.contains(",43.11,43.11,0.0872")

  tab.type("Row to work through", "Row 5")
  expect not worked_lines(tab, 2).any(line => line.starts_with("Borrowed scatter"))
}

test "a lone count of 0 borrows, but its square root is exact and turns the weighting off" {
  tab = new_experiment()
  fill_readings(tab, "x", "0", ["1", "2", "3", "4"])
  fill_readings(tab, "n", "0", ["8 10 12", "18 20 22", "28 30 32", "49"])
  add_formula(tab, "s", "sqrt(n)")
  plot(tab, "s", "x")
  expect row_values(tab, 4) == ["4", "49 ± 2", "7.00 ± 0.14"]

  enter(tab, "n in row 4", "0")
  expect row_values(tab, 4) == ["4", "0 ± 2", "0"]
  expect tab.texts(css(".fit-note"))
    == ["Unweighted fit to 4 of 4 rows. A point has no uncertainty of its own to weight it by."]
}

test "a borrowed scatter is worked after the division, and before the accuracy" {
  tab = new_experiment()
  add_readings(tab, "V", "1", zero_error: "2")
  set_accuracy(tab, "V", percent: "5")
  tab.paste("V in row 1", "8 10 12\n18 20 22\n28 30 32\n42")
  tab.type("Row to work through", "Row 4")
  expect row_values(tab, 4) == ["40 ± 3"]
  expect worked_lines(tab, 1) == [
    "Reading: 42",
    "Zero error: 42 − 2 = 40",
    "Division: 1 / 2 = 0.5",
    "Borrowed scatter: s pooled over 3 cells of V = 2",
    "Percent accuracy: 5% × 40 = 2",
    "Together: √(0.5² + 2² + 2²) = 2.87",
  ]
}
