import test_tabs { BrowserTab, css, open_tab }
import ../page_helpers { add_example, add_formula, enter, math_texts }

with test_tabs

fn sums(tab: BrowserTab, step: Int) -> List<Text> {
  tab.texts(css(".worked li:nth-child({step}) dd"))
}

test "a measurement is worked from its repeats to its uncertainty" {
  tab = open_tab("/")
  expect sums(tab, 2) == [
    "(0.48 + 0.47 + 0.49 + 0.48) / 4 = 0.48",
    "0.48 − 0.02 = 0.46",
    "0.01 / 2 = 0.005",
    "0.00816 / √4 = 0.00408",
    "√(0.005² + 0.00408²) = 0.00645",
  ]
}

test "a formula is worked with the chosen row's values, back to the measurements" {
  tab = open_tab("/")
  tab.type("Row to work through", "Row 2")
  expect math_texts(tab, ".substitution") == [
    "(π×d^2)/(4)=(π×0.46^2)/(4)=0.16619",
    "(9.81×m)/(A)=(9.81×1)/(0.16619)=59.029",
    "(x)/(L)=(0.85)/(2.715)=0.31308",
    "slope=191.78",
  ]

  // σ goes as m / d², so its rates are 2σ / d and σ / m.
  expect tab.texts(css(".worked li:nth-child(6) dt")) == ["|∂σ/∂d| δd", "|∂σ/∂m| δm", "Together"]
  expect sums(tab, 6)
    == ["256.6 × 0.00645 = 1.66", "59.03 × 0.01 = 0.59", "√(1.66² + 0.59²) = 1.76"]
  expect sums(tab, 8).last() == "√(8.64² + 5.38² + 3.98² + 0.612² + 0.0353²) = 10.9"
  expect tab.texts(css(".conclusion"))[5..]
    == ["σ = 59.0 ± 1.8 MPa", "ε = 0.31 ± 0.03 mm/m", "E = 192 ± 11 GPa"]
}

test "a reading that's used twice has one line" {
  tab = open_tab("/")
  add_formula(tab, "q", "m * m + m")
  expect sums(tab, 8) == ["2 × 0.01 = 0.02"]
}

test "a negative number is put in with brackets" {
  tab = open_tab("/")
  add_example(tab, "Discharge of a capacitor")
  expect sums(tab, 3)[1] == "8.9 − (−0.1) = 9"
  expect math_texts(tab, ".answer .substitution")[0].contains("((−0.021616)×99)")
}

test "the worked row follows the cell or the point that was last picked" {
  tab = open_tab("/")
  tab.focus("x in row 4")
  expect sums(tab, 3)[0] == "2" and tab.texts(css(".row-number.chosen")) == ["4"]
  tab.click(css(".main-plot .suspect .dot"))
  expect sums(tab, 3)[0] == "3"
  tab.focus("m in row 9")
  expect sums(tab, 3)[0] == "3"
}

test "a row that's half filled is worked as far as it goes, and a deleted one isn't shown" {
  tab = open_tab("/")
  enter(tab, "m in row 9", "4.5")
  expect tab.texts(css(".worked h3 var")) == ["L", "d", "m", "A", "σ", "E"]
  tab.click("Delete row 9")
  expect tab.texts(css(".row-number.chosen")) == ["8"]
}
