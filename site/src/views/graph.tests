import test_tabs { BrowserTab, css, open_tab }
import ../page_helpers {
  add_example, add_formula, add_readings, enter, headline, new_experiment, plot,
}

with test_tabs

fn number(tab: BrowserTab, selector: Str, attribute: Str) -> F64 {
  tab.attribute(css(selector), attribute)?.to_float() else panic("{selector} has no {attribute}")
}

// In the wire's graph, strain runs from 0 to 1.2 across, and stress from 0 to 250 upward.
fn strain_at(x: F64) -> F64 { (x - 58.0) / 428.0 * 1.2 }

fn stress_at(y: F64) -> F64 { (240.0 - y) / 230.0 * 250.0 }

test "the points, their bars and the line are drawn where the numbers put them" {
  tab = open_tab("/")
  expect tab.texts(css(".x-tick")) == ["0.0", "0.2", "0.4", "0.6", "0.8", "1.0", "1.2"]
  expect tab.texts(css(".main-plot .y-tick")) == ["0", "50", "100", "150", "200", "250"]
  expect tab.texts(css(".axis-title")) == ["Stress σ (MPa)", "Residual", "Strain ε (mm/m)"]
  expect tab.count(css(".main-plot .mark")) == 8

  expect strain_at(number(tab, ".main-plot .suspect .dot", "cx")).is_near(1.0497, 1e-4)
  expect stress_at(number(tab, ".main-plot .suspect .dot", "cy")).is_near(177.09, 0.01)

  // Row 6's strain is uncertain by 0.02605, which is 9.3 units, and its stress by 5.0, or 4.6.
  expect tab.attribute(css(".main-plot .suspect .bars"), "d") == "M423.1 77.1h18.6M432.4 72.5v9.2"

  expect stress_at(number(tab, ".main-plot .fitted", "y1")).is_near(1.899, 0.001)
  expect stress_at(number(tab, ".main-plot .fitted", "y2")).is_near(232.032, 0.001)

  // At a strain of 0, the band reaches the intercept's 7.17 above the line.
  expect tab.attribute(css(".band"), "points")?.starts_with("58.0,231.7 ") == true
}

test "a residual is the point's height above the line" {
  tab = open_tab("/")
  expect tab.texts(css(".residuals .y-tick")) == ["−40", "−20", "0", "20"]
  height = (326.0 - number(tab, ".residuals .suspect .dot", "cy")) / 70.0 * 60.0 - 40.0
  expect height.is_near(-26.126, 0.001)
}

test "an excluded point is still drawn, but the line ignores it" {
  tab = open_tab("/")
  expect tab.texts(css(".equation dd")) == ["192 ± 11 MPa per mm/m", "2 ± 7 MPa"]
  expect tab.is_visible("Weighted fit to 8 of 8 rows, with reduced χ² = 5.7.")
  tab.click("Use row 6 in the fit")
  expect tab.texts(css(".equation dd")) == ["200 ± 7 MPa per mm/m", "−1 ± 3 MPa"]
  expect tab.is_visible("Weighted fit to 7 of 8 rows, with reduced χ² = 0.21.")
  expect tab.count(css(".main-plot .excluded")) == 1 and tab.count(css(".residuals .mark")) == 7
}

test "a row with a slip in it is counted as left out" {
  tab = open_tab("/")
  enter(tab, "m in row 2", "1.O")
  expect tab.has_text(css(".fit-note"), "fit to 7 of 8 rows")
}

test "any two columns can be plotted" {
  tab = open_tab("/")
  tab.click("Use row 6 in the fit")
  plot(tab, "x", "m")
  expect tab.texts(css(".equation dd"))[0] == "0.802 ± 0.018 mm per kg"
  tab.type("Horizontal axis", "Choose…")
  expect tab.count(css(".mark")) == 0 and tab.is_visible("Pick two columns to plot.")
}

test "the line can be put through the origin, or fitted without weights" {
  tab = open_tab("/")
  tab.click("How the line is fitted")
  tab.click("Pass through the origin")
  expect headline(tab) == "E = 194 ± 7 GPa"
  tab.click("Weight points by their uncertainty")
  expect tab.is_visible("Unweighted fit to 8 of 8 rows, through the origin.")
}

test "a residual's bar leaves out what every point shares" {
  // Row 8's own readings could move it by 3.58 MPa, though its stress is uncertain by 6.65.
  bars = open_tab("/").attribute(css(".residuals .mark:last-child .bars"), "d")
  expect bars?.ends_with("v8.4") == true
}

test "a point's tooltip has its row's values" {
  tip = open_tab("/").attribute(css(".main-plot .suspect"), "data-tip")
  expect tip == "Row 6: ε = 1.05 ± 0.03 mm/m, σ = 177 ± 5 MPa"
  first_tip = open_tab("/").attribute(css(".main-plot .chosen"), "data-tip")
  expect first_tip == "Row 1: ε = 0.147 ± 0.018 mm/m, σ = 29.5 ± 1.0 MPa"
}

test "an axis of large numbers puts their power of ten in its title" {
  tab = open_tab("/")
  add_formula(tab, "k", "1e7 * m")
  tab.type("Vertical axis", "k")
  expect tab.texts(css(".axis-title"))[0] == "k (× 10⁷)"
  expect tab.texts(css(".main-plot .y-tick")) == ["0", "1", "2", "3", "4", "5"]
}

test "the origin is in view when the line goes through it" {
  tab = open_tab("/")
  add_example(tab, "Gravity from a pendulum")
  expect tab.texts(css(".x-tick"))[0] == "0.3"
  tab.click("How the line is fitted")
  tab.click("Pass through the origin")
  expect tab.texts(css(".x-tick"))[0] == "0.0"
}

test "a line through fourteen rows is weighted, until that's turned off" {
  tab = new_experiment()
  add_readings(tab, "x", "0")
  add_readings(tab, "y", "1")
  tab.paste(
    "x in row 1",
    List.filled_by(13, at => "{at + 1}\t{2 * at + 2}\n").join("") + "14\t28 36",
  )
  plot(tab, "y", "x")
  expect tab.texts(css(".equation dd"))[0] == "2.00 ± 0.04"
  expect tab.has_text(css(".fit-note"), "Weighted fit to 14 of 14 rows")

  tab.click("How the line is fitted")
  tab.click("Weight points by their uncertainty")
  expect tab.texts(css(".equation dd"))[0] == "2.11 ± 0.12"
  expect tab.is_visible("Unweighted fit to 14 of 14 rows.")
}
