import test_tabs { css, open_tab }
import ../page_helpers {
  add_example, add_formula, add_readings, enter, fill_readings, math_texts, new_experiment,
  set_accuracy, set_goal, worked_lines,
}

with test_tabs

test "a measurement is worked from its repeats to its uncertainty" {
  tab = open_tab("/")
  expect worked_lines(tab, 2) == [
    "Mean: (0.48 + 0.47 + 0.49 + 0.48) / 4 = 0.48",
    "Zero error: 0.48 − 0.02 = 0.46",
    "Division: 0.01 / 2 = 0.005",
    "Scatter, s/√n: 0.00816 / √4 = 0.00408",
    "Together: √(0.005² + 0.00408²) = 0.00645",
  ]
}

test "a formula is worked with the chosen row's values, back to the measurements" {
  tab = open_tab("/")
  tab.type("Row to work through", "Row 2")
  expect math_texts(tab, ".substitution") == [
    "(π×d^2)/(4)=(π×0.46^2)/(4)=0.16619",
    "(9.81×m)/(A)=(9.81×1)/(0.16619)=59.029",
    "(x)/(L)=(0.85)/(2.715)=0.31308",
    "slope=191.78",
  ]

  // σ goes as m / d², so its rates are 2σ / d and σ / m.
  expect worked_lines(tab, 6) == [
    "|∂σ/∂d| δd: 256.6 × 0.00645 = 1.66",
    "|∂σ/∂m| δm: 59.03 × 0.01 = 0.59",
    "Together: √(1.66² + 0.59²) = 1.76",
  ]
  expect worked_lines(tab, 8).last()
    == "Together: √(8.64² + 5.38² + 3.98² + 0.612² + 0.0353²) = 10.9"
  expect tab.texts(css(".conclusion"))[5..]
    == ["σ = 59.0 ± 1.8 MPa", "ε = 0.31 ± 0.03 mm/m", "E = 192 ± 11 GPa"]
}

test "a reading that's used twice has one line" {
  tab = open_tab("/")
  add_formula(tab, "q", "m * m + m")
  expect worked_lines(tab, 8) == ["|∂q/∂m| δm: 2 × 0.01 = 0.02"]
}

test "a negative number is put in with brackets" {
  tab = open_tab("/")
  add_example(tab, "Discharge of a capacitor")
  expect worked_lines(tab, 3)[1] == "Zero error: 8.9 − (−0.1) = 9"
  expect math_texts(tab, ".answer .substitution")[0].contains("((−0.021616)×99)")
}

test "the worked row follows the cell or the point that was last picked" {
  tab = open_tab("/")
  tab.focus("x in row 4")
  expect worked_lines(tab, 3)[0] == "Reading: 2" and tab.texts(css(".row-number.chosen")) == ["4"]
  tab.click(css(".main-plot .suspect .dot"))
  expect worked_lines(tab, 3)[0] == "Reading: 3"
  tab.focus("m in row 9")
  expect worked_lines(tab, 3)[0] == "Reading: 3"
}

test "a row that's half filled is worked as far as it goes, and a deleted one isn't shown" {
  tab = open_tab("/")
  enter(tab, "m in row 9", "4.5")
  expect tab.texts(css(".worked h3 var")) == ["L", "d", "m", "A", "σ", "E"]
  tab.click("Delete row 9")
  expect tab.texts(css(".row-number.chosen")) == ["8"]
}

test "each part of an accuracy has a line in a measurement, a formula and the result" {
  tab = open_tab("/")
  add_example(tab, "Discharge of a capacitor")
  set_accuracy(tab, "V", percent: "2", fixed: "0.1")
  set_accuracy(tab, "R", percent: "3", fixed: "2")
  expect worked_lines(tab, 4) == [
    "|∂y/∂V| δV: 0.1111 × 0.05 = 0.00556",
    "Percent accuracy of V: 1 × 2% = 0.02",
    "Fixed accuracy of V: 0.1111 × 0.1 = 0.0111",
    "Together: √(0.00556² + 0.02² + 0.0111²) = 0.0235",
  ]

  // C is 467.29, and goes as 1 / R. The percent on V cancels.
  expect worked_lines(tab, 5)[..3] == [
    "From percent accuracy of R: 14",
    "From fixed accuracy of R: 9.44",
    "From fixed accuracy of V: 16.6",
  ]
  expect not tab.has_text(css(".answer"), "percent accuracy of V")
}

test "a measurement's accuracy is worked by the course's rule, and is never negative" {
  tab = new_experiment()
  add_readings(tab, "V", "0.01", zero_error: "2")
  set_accuracy(tab, "V", percent: "1", fixed: "0.02")
  enter(tab, "V in row 1", "10.00")
  expect worked_lines(tab, 1)[2..] == [
    "Division: 0.01 / 2 = 0.005",
    "Percent accuracy: 1% × 8 = 0.08",
    "Fixed accuracy: 0.02",
    "Together: √(0.005² + 0.08² + 0.02²) = 0.0826",
  ]

  enter(tab, "V in row 1", "-6.00")
  tab.click("Method")
  tab.type("One reading is uncertain by", "Division ÷ √12")
  tab.click("Done")
  expect worked_lines(tab, 1)[3..] == [
    "Percent accuracy: 1% × 8 / √3 = 0.0462",
    "Fixed accuracy: 0.02 / √3 = 0.0115",
    "Together: √(0.00289² + 0.0462² + 0.0115²) = 0.0477",
  ]
}

test "an accuracy takes no figures from the values that are put in" {
  tab = open_tab("/")
  enter(tab, "Readings of L", "1234.567")
  substituted = math_texts(tab, ".substitution")
  set_accuracy(tab, "L", percent: "5")
  expect substituted[2].contains("1234.567") and math_texts(tab, ".substitution") == substituted
}

test "a mean is worked from its rows, and then put into the result" {
  tab = new_experiment()
  fill_readings(tab, "t", "0.01", ["2.31", "2.45", "2.38", "2.52", "2.29"])
  set_goal(tab, "56 / mean(t)^2")

  // The squares of the gaps add up to 0.037, and the readings give 0.005 / √5.
  expect worked_lines(tab, 2) == [
    "Mean: (2.31 + 2.45 + 2.38 + 2.52 + 2.29) / 5 = 2.39",
    "Scatter, s/√n: 0.0962 / √5 = 0.043",
    "Beyond the readings: √(0.043012² − 0.0022361²) = 0.043",
    "From scatter between rows: 0.043",
    "From t: 0.00224",
    "Together: √(0.043² + 0.00224²) = 0.043",
  ]
  expect tab.texts(css(".mean .conclusion")) == ["mean(t) = 2.39 ± 0.04"]
  expect math_texts(tab, ".substitution") == ["(56)/(mean(t)^2)=(56)/(2.39^2)=9.8037"]
  expect worked_lines(tab, 3)[..2] == ["From scatter between rows: 0.352", "From t: 0.0183"]
}

test "a mean's sum has just the rows in use, even if the row that's worked is blank" {
  tab = new_experiment()
  fill_readings(tab, "x", "2", ["7", "-1", "9", "-2"])
  set_goal(tab, "mean(x)^2")
  tab.click("Use row 3 in the fit")
  enter(tab, "x in row 1", "")
  tab.type("Row to work through", "Row 1")
  expect worked_lines(tab, 1)
    == ["Mean: ((−1) + (−2)) / 2 = −1.5", "Scatter, s/√n: 0.707 / √2 = 0.5", "From x: 0.707"]
  expect math_texts(tab, ".substitution") == ["mean(x)^2=(−1.5)^2=2.25"]

  tab.click("Use row 4 in the fit")
  expect worked_lines(tab, 1) == ["Mean: −1", "From x: 1"]
}

test "the scatter between rows is worked once for a formula of several means" {
  tab = new_experiment()
  fill_readings(tab, "T1", "0.1", ["20.1", "22.4", "24.9", "27.2", "29.8"])
  fill_readings(tab, "T2", "0.1", ["25.2", "27.4", "30.1", "32.2", "34.9"])
  set_goal(tab, "mean(T2) - mean(T1)")
  tab.type("Row to work through", "Row 2")

  // The differences depart from 5.08 by 0.02, −0.08, 0.12, −0.08 and 0.02.
  expect worked_lines(tab, 5) == [
    "∂/∂mean(T2): 1",
    "∂/∂mean(T1): −1",
    "Departures in row 2: (27.4 − 29.96) × 1 / √(5 × 4) + (22.4 − 24.88) × (−1) / √(5 × 4) = −0.0179",
    "Scatter of all rows: √(0.00447² + (−0.0179)² + 0.0268² + (−0.0179)² + 0.00447²) = 0.0374",
    "The readings explain: 0.0316",
    "Beyond the readings: √(0.037417² − 0.031623²) = 0.02",
    "From T2: 0.0224",
    "From T1: 0.0224",
    "From scatter between rows: 0.02",
    "Together: √(0.0224² + 0.0224² + 0.02²) = 0.0374",
  ]

  enter(tab, "T2 in row 2", "")
  tab.type("Row to work through", "Row 2")
  expect worked_lines(tab, 4)[2] == "Departures in row 2: (22.4 − 24.88) × (−1) / √(5 × 4) = 0.555"
  tab.click("Use row 2 in the fit")
  expect worked_lines(tab, 4)[2].starts_with("Scatter of all rows: ")
}
