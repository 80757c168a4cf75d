import test_tabs { css, open_tab, role }
import ../page_helpers {
  add_example, enter, headline, line_through, set_accuracy, set_goal, worked_lines,
}

with test_tabs

test "the result is rounded to its uncertainty, and compared with the accepted value" {
  tab = open_tab("/")
  expect headline(tab) == "E = 192 ± 11 GPa"
  expect tab.texts(css(".remarks .badge"))
    == ["± 5.7%", "Agrees with 200: off by 0.8 × the uncertainty"]
}

test "a result that's uncertain in its hundreds or thousands ends there too" {
  tab = open_tab("/")
  for (formula, shown) in [
    ("40 * slope", "E = 7700 ± 400 GPa"),
    ("400 * slope", "E = 77000 ± 4000 GPa"),
  ] {
    set_goal(tab, formula)
    expect headline(tab) == shown and tab.texts(css(".answer .conclusion")) == [shown]
  }
}

test "the sources of error are ranked, and the first is named" {
  tab = open_tab("/")
  expect tab.texts(css(".ranking li")) == [
    "Scatter about the line 62% ± 8.6",
    "Diameter d 24% ± 5.4",
    "Extension x 13% ± 4.0",
    "Load m <1% ± 0.61",
    "Length L <1% ± 0.035",
  ]
  expect tab.has_text(css(".limit"), "Scatter about the line limits the answer.")
  expect tab.has_text(css(".limit"), "Start with the marked rows.")

  tab.click("Use row 6 in the fit")
  expect headline(tab) == "E = 200 ± 7 GPa"
  expect tab.texts(css(".ranking .percent")) == ["62%", "37%", "<1%", "<1%"]
  expect tab.has_text(
    css(".limit"),
    "Diameter d limits the answer. It's mostly the size of a division",
  )

  // The scale's 0.005 and the scatter's 0.00408 split d's 61.9% as 3 to 2.
  expect tab.attribute(css(".ranking li:first-child .scale"), "style")?.contains("37.2%") == true
  expect tab.attribute(css(".ranking li:first-child .scatter"), "style")?.contains("24.8%") == true
}

test "the advice changes when repeats scatter more than the scale" {
  tab = open_tab("/")
  enter(tab, "Readings of d", "0.44 0.52 0.48")
  expect tab.has_text(
    css(".limit"),
    "Diameter d limits the answer. It's mostly scatter between repeats",
  )
}

test "a curve has no row marked, and the advice is to look at the residuals" {
  tab = line_through(["1", "4", "9", "16", "25", "36"])
  expect tab.count(css(".retakes, .suspect")) == 0 and headline(tab) == "slope = 7.0 ± 0.7"
  expect tab.texts(css(".limit")) == [
    "Scatter about the line limits the answer. The points stray more than the instruments explain. "
      + "Look for a curve in the residuals, or repeat each reading.",
  ]
  expect worked_lines(tab, 3)[..2] == ["From line scatter: 0.73", "From y: 0.0239"]
}

test "a straight line is limited by its division, and two rows can't show that it's straight" {
  tab = line_through(["2", "4", "6", "8", "10"])
  expect headline(tab) == "slope = 2.00 ± 0.03"
  expect tab.texts(css(".limit")) == [
    "y limits the answer. It's mostly the size of a division, which repeats can't shrink. "
      + "Use a finer instrument, or add rows over a wider range.",
  ]

  for row in [5, 4, 3] { tab.click("Delete row {row}") }
  expect headline(tab) == "slope = 2.00 ± 0.14"
  expect tab.texts(css(".fit-note"))
    == ["Weighted fit to 2 of 2 rows. Add rows to check that the line is straight."]
}

test "the answer can be any formula of the line and the constants" {
  tab = open_tab("/")
  tab.click("What to find")
  tab.type("Symbol", "k")
  tab.type("Unit", "N/mm")
  tab.type(role(:field, "Formula"), "slope * m")
  tab.click("Save")
  expect tab.texts(role(:alert))
    == ["m isn't the same in every row. Plot it and use the slope, or write mean(m)."]
  tab.type(role(:field, "Formula"), "slope * A / L")
  tab.type("Accepted value", "2O")
  tab.click("Save")
  expect tab.has_text(role(:alert), "Give the accepted value as a number")
  tab.type("Accepted value", "20")
  tab.click("Save")

  // The wire's stiffness doesn't depend on its size, so d and L cancel.
  expect headline(tab) == "k = 11.7 ± 0.6 N/mm"
  expect tab.texts(css(".ranking .source")) == ["Scatter about the line", "Extension x", "Load m"]
  expect tab.has_text(css(".remarks"), "Disagrees with 20")
}

test "a tiny answer is compared with the accepted value before it's rounded" {
  tab = open_tab("/")
  tab.click("What to find")
  tab.type(role(:field, "Formula"), "1e-21 * slope")
  tab.type("Accepted value", "2.138e-19")
  tab.click("Save")

  // It's off by 22.02 / 10.95, though the figures that are shown would make that 21.8 / 11.
  expect headline(tab) == "E = (1.92 ± 0.11) × 10⁻¹⁹ GPa"
  expect tab.texts(css(".remarks .badge"))
    == ["± 5.7%", "Is some way from 2.138 × 10⁻¹⁹: off by 2.0 × the uncertainty"]
}

test "agreement with the accepted value ends at twice the uncertainty" {
  tab = open_tab("/")
  for (accepted, remark) in [
    ("213", "Agrees with 213: off by 1.9 × the uncertainty"),
    ("215", "Is some way from 215: off by 2.1 × the uncertainty"),
    ("158", "Disagrees with 158: off by 3.1 × the uncertainty"),
  ] {
    tab.click("What to find")
    tab.type("Accepted value", accepted)
    tab.click("Save")
    expect tab.texts(css(".remarks .badge"))[1] == remark
  }
}

test "an accuracy has its own place in the ranking, its own color and its own advice" {
  tab = open_tab("/")
  marked = tab.texts(css(".retakes p"))
  expect tab.texts(css(".legend span"))[1..] == ["divisions", "scatter"]
  set_accuracy(tab, "x", percent: "5", fixed: "0.5")
  expect headline(tab) == "E = 192 ± 15 GPa"
  expect tab.texts(css(".ranking li"))[..2]
    == ["Accuracy of x 43% ± 9.6", "Scatter about the line 35% ± 8.6"]
  expect tab.texts(css(".limit")) == [
    "Accuracy of x limits the answer. Repeats and more rows can't shrink this. "
      + "Use a more accurate instrument, or calibrate this one.",
  ]
  expect tab.texts(css(".legend span"))[1..] == ["divisions", "scatter", "accuracy"]
  expect tab.attribute(css(".ranking .accuracy"), "style")?.contains("43.4%") == true
  expect marked[0].starts_with("Row 6 is") and tab.texts(css(".retakes p")) == marked
  expect tab.has_text(css(".fit-note"), "reduced χ² = 5.7.")
}

test "the resistor agrees with its value once its meters' accuracy is counted" {
  tab = open_tab("/")
  add_example(tab, "Resistance by Ohm’s law")
  expect headline(tab) == "R = 99.0 ± 1.3 Ω"
  expect tab.texts(css(".remarks .badge"))[1] == "Agrees with 100: off by 0.8 × the uncertainty"
  expect tab.texts(css(".ranking .source"))
    == ["Accuracy of I", "Accuracy of V", "Voltage V", "Current I"]
  expect tab.texts(css(".ranking .percent")) == ["85%", "15%", "<1%", "<1%"]
  expect tab.has_text(css(".fit-note"), "reduced χ² = 0.5.")

  for symbol in ["V", "I"] { set_accuracy(tab, symbol) }
  expect headline(tab) == "R = 99.01 ± 0.11 Ω" and tab.has_text(css(".remarks"), "Disagrees")
}
