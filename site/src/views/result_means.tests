// Results that are the mean of a column, from the form to the ranking.
import test_tabs { BrowserTab, css, open_tab, role }
import ../page_helpers {
  add_constant, add_example, add_formula, enter, fill_readings, headline, new_experiment, plot,
  send_to_partner, set_goal,
}

with test_tabs

fn lens() -> BrowserTab {
  tab = new_experiment()
  fill_readings(tab, "u", "0.1", ["15.0", "20.0", "25.0", "30.0", "40.0"])
  fill_readings(tab, "v", "0.1", ["30.4", "19.8", "16.9", "15.1", "13.2"])
  add_formula(tab, "f", "1 / (1 / u + 1 / v)")
  set_goal(tab, "mean(f)")
  tab
}

fn headline_and_notes(tab: BrowserTab) -> List<Text> { tab.texts(css(".headline, .mean-note")) }

fn ranking(tab: BrowserTab) -> Text {
  tab.texts(css(".ranking .source, .ranking .percent")).join(" ")
}

test "a mean is surer than one reading, until its rows scatter" {
  tab = new_experiment()
  fill_readings(tab, "x", "0.4", ["10.0", "10.0", "10.0", "10.0"])
  set_goal(tab, "mean(x)")
  expect headline(tab) == "mean(x) = 10.00 ± 0.10" and ranking(tab) == "x 100%"

  enter(tab, "x in row 4", "11.6")
  expect headline(tab) == "mean(x) = 10.4 ± 0.4"
  expect ranking(tab) == "Scatter between rows 94% x 6%"
  expect tab.texts(css(".limit")) == [
    "Scatter between rows limits the answer. The rows differ more than the instruments explain. "
      + "Look for a misread row, or add more.",
  ]
}

test "a mean can be part of a longer formula, and each has a note" {
  tab = new_experiment()
  fill_readings(tab, "t", "0.01", ["2.31", "2.45", "2.38", "2.52", "2.29"])
  set_goal(tab, "mean(t)")
  expect headline(tab) == "mean(t) = 2.39 ± 0.04"
  set_goal(tab, "56 / mean(t)^2")
  expect tab.texts(css(".headline strong")) == ["9.8 ± 0.4"]

  fill_readings(tab, "h", "0.1", ["28.0"])
  set_goal(tab, "2 * mean(h) / (mean(t) * mean(t))")
  expect headline_and_notes(tab)[1..] == ["Mean of h over 1 row.", "Mean of t over 5 rows."]
}

fn amount_for(tab: BrowserTab, formula: Str) -> Text {
  set_goal(tab, formula)
  tab.texts(css(".headline strong")).join("")
}

test "two means of the same readings are one measurement" {
  tab = new_experiment()
  fill_readings(tab, "d", "0.01", ["2.31", "2.45", "2.38", "2.52", "2.29"])
  add_formula(tab, "r", "d / 2")
  expect amount_for(tab, "mean(d) / mean(r)") == "2"
  expect amount_for(tab, "mean(d) - 2 * mean(r)") == "0"
  expect amount_for(tab, "mean(d) * mean(r)^2") == "3.41 ± 0.18"

  add_constant(tab, "k", "0.2", "2.0")
  add_formula(tab, "a", "k * d")
  expect amount_for(tab, "mean(a) / mean(d)") == "2.00 ± 0.10" and ranking(tab) == "k 100%"
  expect amount_for(tab, "mean(a)") == "4.8 ± 0.3"
  expect amount_for(tab, "mean(a) / k") == "2.39 ± 0.04"
}

test "the difference of two means is as sure as the mean of the differences" {
  tab = new_experiment()
  fill_readings(tab, "T1", "0.1", ["20.1", "22.4", "24.9", "27.2", "29.8"])
  fill_readings(tab, "T2", "0.1", ["25.2", "27.4", "30.1", "32.2", "34.9"])
  add_formula(tab, "D", "T2 - T1")
  for formula in ["mean(D)", "mean(T2) - mean(T1)"] {
    expect amount_for(tab, formula) == "5.08 ± 0.04"
    expect ranking(tab) == "T2 36% T1 36% Scatter between rows 29%"
  }

  enter(tab, "T2 in row 5", "")
  expect tab.texts(css(".headline strong")) == ["3.8 ± 1.3"]
}

test "the scatter between rows counts once in a formula that uses the line too" {
  tab = new_experiment()
  fill_readings(tab, "x", "0.01", ["1", "2", "3", "4", "5", "6"])
  fill_readings(tab, "y", "0.01", ["3.1", "4.7", "7.3", "8.8", "11.4", "12.9"])
  plot(tab, "y", "x")
  tab.click("How the line is fitted")
  tab.click("Weight points by their uncertainty")
  expect amount_for(tab, "mean(y) - slope * mean(x)") == "1.0 ± 0.3"
}

test "a mean is the same after a rename, a reload, and a trip through a file" {
  tab = lens()
  expect headline_and_notes(tab) == ["mean(f) = 10.01 ± 0.03", "Mean of f over 5 rows."]
  expect ranking(tab) == "Scatter between rows 89% v 8% u 3%"

  tab.click("Change f")
  tab.type("Symbol", "F")
  tab.click("Save")
  renamed: List<Text> = ["mean(F) = 10.01 ± 0.03", "Mean of F over 5 rows."]
  expect headline_and_notes(tab) == renamed and ranking(tab) == "Scatter between rows 89% v 8% u 3%"
  tab.reload()
  expect headline_and_notes(tab) == renamed and ranking(tab) == "Scatter between rows 89% v 8% u 3%"

  partner = send_to_partner(tab)
  expect headline_and_notes(partner) == renamed and ranking(partner) == ranking(tab)
}

test "a mean leaves out the rows that are excluded, and those where its own column is blank" {
  tab = lens()
  tab.click("Use row 3 in the fit")
  expect headline_and_notes(tab) == ["mean(f) = 9.99 ± 0.03", "Mean of f over 4 rows."]
  enter(tab, "v in row 5", "")
  expect headline_and_notes(tab) == ["mean(f) = 10.01 ± 0.03", "Mean of f over 3 rows."]
  set_goal(tab, "mean(u)")
  expect headline_and_notes(tab) == ["mean(u) = 26 ± 6", "Mean of u over 4 rows."]
}

test "one row has no scatter, and with none the result waits" {
  tab = lens()
  for row in 2..=5 { tab.click("Use row {row} in the fit") }
  expect headline_and_notes(tab) == ["mean(f) = 10.04 ± 0.02", "Mean of f over 1 row."]
  expect ranking(tab) == "u 94% v 6%"

  tab.click("Use row 1 in the fit")
  expect headline_and_notes(tab).is_empty()
  expect tab.texts(css(".waiting"))
    == ["There's no result yet. f has no value in any row that's in use."]
}

test "any other use of mean is refused, and the result is as it was" {
  tab = lens()
  one_symbol =
    "mean takes just one column's symbol, as in mean(x). To average a formula, give it a column."
  for (formula, reason) in [
    ("mean()", one_symbol),
    ("mean(2)", one_symbol),
    ("mean(u + v)", one_symbol),
    ("mean(slope)", "slope doesn't change from row to row, so it has no mean. Write just slope."),
    ("mean(q)", "Nothing is called q."),
    ("f", "f isn't the same in every row. Plot it and use the slope, or write mean(f)."),
  ] {
    set_goal(tab, formula)
    expect tab.texts(role(:alert)) == [reason]
    tab.click("Cancel")
    expect headline(tab) == "mean(f) = 10.01 ± 0.03"
  }

  add_formula(tab, "d", "f - mean(f)")
  expect tab.texts(role(:alert))
    == ["A column is worked out one row at a time, so use mean only under What to find."]
  tab.click("Cancel")
  expect not tab.is_visible("Change d")
}

fn graph_and_marks(tab: BrowserTab) -> List<Text> {
  tab.texts(css(".main-plot, .equation, .fit-note, .retakes p"))
}

test "a mean leaves the graph and its marks alone" {
  tab = open_tab("/")
  add_example(tab, "Gravity from a pendulum")
  before = graph_and_marks(tab)
  add_formula(tab, "G", "4 * pi^2 * L / Q")
  set_goal(tab, "mean(G)")
  expect headline(tab) == "g = 9.75 ± 0.05 m/s²" and graph_and_marks(tab) == before

  tab.click("Exclude t = 38.85 in row 4")
  expect headline(tab) == "g = 9.806 ± 0.013 m/s²"
  expect ranking(tab) == "Time for 20 swings t 94% Length L 6%"
}

test "What to find mentions mean and has a button for each, and a column's form doesn't" {
  tab = open_tab("/")
  tab.click("What to find")
  expect tab.has_text(css("dialog"), "mean(x) is its average")
  expect tab.texts(css(".symbols button"))
    == ["slope", "intercept", "L", "d", "A", "mean(m)", "mean(x)", "mean(σ)", "mean(ε)"]
  tab.type(role(:field, "Formula"), "2 * ")
  tab.click("Add mean(σ) to the formula")
  expect tab.texts(css(".preview")) == ["2 × mean(σ)"]
  tab.click("Cancel")

  tab.click(role(:button, "Formula"))
  expect not tab.has_text(css("dialog"), "mean")
}

test "a refusal is in sight, though the buttons for means make the form taller than the screen" {
  tab = open_tab("/")
  tab.resize(360, 560)
  tab.click("What to find")
  tab.type(role(:field, "Formula"), "mean(d)")
  tab.press("enter")
  box = tab.bounding_box(role(:alert))
  expect box.y >= 0.0 and box.y + box.height <= 560.0
}
