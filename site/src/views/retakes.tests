import test_tabs { BrowserTab, css, open_tab }
import ../page_helpers {
  add_constant, add_example, add_readings, enter, headline, line_through, new_experiment, plot,
  row_values,
}

with test_tabs

test "a stray row is marked, and stays in the fit until it's excluded" {
  tab = open_tab("/")
  expect tab.texts(css(".retakes li p"))
    == ["Row 6 is 32 MPa below the line through the others, where about 6 would be usual."]
  expect tab.texts(css(".row-number.suspect")) == ["6"]
  expect headline(tab) == "E = 192 ± 11 GPa"

  tab.click("Exclude row 6")
  expect headline(tab) == "E = 200 ± 7 GPa" and tab.count(css(".retakes")) == 0
  expect tab.texts(css(".row-number.excluded")) == ["6"] and tab.value("x in row 6") == "3.1 3.0"

  tab.click("Put back Row 6")
  expect headline(tab) == "E = 192 ± 11 GPa" and tab.count(css(".exclusions")) == 0
}

test "a good retake clears the mark" {
  tab = open_tab("/")
  tab.click("Retake row 6")
  expect tab.is_focused("m in row 6")
  enter(tab, "x in row 6", "2.6 2.6")
  expect tab.count(css(".retakes, .suspect")) == 0 and headline(tab) == "E = 200 ± 7 GPa"
}

test "an odd repeat stays in its mean until it's excluded" {
  tab = open_tab("/")
  add_example(tab, "Gravity from a pendulum")
  expect tab.texts(css(".retakes li p"))
    == ["t = 38.85 in row 4 is far from its other repeats, which average 37."]
  expect tab.texts(css(".row-number.suspect")) == ["4"]
  expect row_values(tab, 4)[1] == "37.6 ± 0.6"

  tab.click("Exclude t = 38.85 in row 4")
  expect tab.value("t in row 4") == "36.94 [38.85] 37.06"
    and row_values(tab, 4)[1] == "37.00 ± 0.06"
  expect headline(tab) == "g = 9.81 ± 0.03 m/s²"

  tab.click("Put back t = 38.85 in row 4")
  expect tab.value("t in row 4") == "36.94 38.85 37.06"
}

test "a constant's odd repeat is marked too" {
  tab = open_tab("/")
  enter(tab, "Readings of d", "0.48 0.47 0.98 0.49 0.48")
  tab.click("Retake d = 0.98")
  expect tab.is_focused("Readings of d")
  tab.click("Exclude d = 0.98")
  expect tab.texts(css(".constants .amount"))[1] == "0.460 ± 0.006"
}

test "Exclude leaves a repeat alone if it has just been typed over" {
  tab = open_tab("/")
  add_example(tab, "Gravity from a pendulum")
  tab.type("t in row 4", "36.94 37.01 37.06")
  tab.click("Exclude t = 38.85 in row 4")
  expect tab.value("t in row 4") == "36.94 37.01 37.06"
}

test "a stray on the other side is said to be above the line" {
  tab = open_tab("/")
  enter(tab, "x in row 6", "2.1")
  expect tab.has_text(css(".retakes"), "Row 6 is 38 MPa above the line")
}

test "three strays are marked at once, and all stay in the fit" {
  tab = line_through(["2", "9", "6", "8", "10", "7", "14", "16", "18", "26", "22"])
  expect tab.texts(css(".retakes li p")) == [
    "Row 2 is 5 above the line through the others, where about 0.1 would be usual.",
    "Row 6 is 5 below the line through the others, where about 0.1 would be usual.",
    "Row 10 is 6 above the line through the others, where about 0.1 would be usual.",
  ]
  expect tab.texts(css(".row-number.suspect")) == ["2", "6", "10"]
  expect tab.has_text(css(".fit-note"), "fit to 11 of 11 rows")
  expect headline(tab) == "slope = 2.0 ± 0.3"
}

// Plots I against V, with every I read twice and this in row 4.
fn open_circuit(fourth: Str) -> BrowserTab {
  tab = new_experiment()
  add_readings(tab, "V", "0.1")
  add_readings(tab, "I", "0.1")
  tab.paste("V in row 1", "1.0\n2.0\n3.0\n4.0\n5.0\n6.0")
  tab.paste("I in row 1", "2.0 2.1\n4.0 4.0\n6.0 6.1\n{fourth}\n10.0 9.9\n12.0 12.0")
  plot(tab, "I", "V")
  tab
}

test "a pair that disagrees is marked, and both of its readings still count" {
  (first, second) = each(("8.0", "80.1"), ("80.1", "8.0"))
  tab = open_circuit("{first} {second}")
  expect row_values(tab, 4)[1] == "40 ± 40" and tab.has_text(css(".fit-note"), "to 6 of 6 rows")
  expect tab.texts(css(".retakes li p"))
    == ["The two readings of I in row 4 disagree: {first} and {second}."]
  expect tab.texts(css(".row-number.suspect")) == ["4"]
  expect tab.value(css(".reading.odd")) == "{first} {second}"
}

test "a pair is marked with nothing plotted, but not in an excluded row" {
  tab = open_circuit("8.0 80.1")
  tab.type("Vertical axis", "Choose…")
  tab.type("Horizontal axis", "Choose…")
  expect tab.is_visible("Pick two columns to plot.")
  expect tab.texts(css(".retakes li p"))
    == ["The two readings of I in row 4 disagree: 8.0 and 80.1."]
  tab.click("Use row 4 in the fit")
  expect tab.count(css(".retakes, .suspect, .odd")) == 0
}

test "either of a pair can be excluded, and put back" {
  tab = open_circuit("8.0 80.1")
  expect tab.texts(css(".retakes button")) == ["Retake", "Exclude 8.0", "Exclude 80.1"]
  tab.click("Exclude I = 80.1 in row 4")
  expect tab.value("I in row 4") == "8.0 [80.1]" and row_values(tab, 4)[1] == "8.00 ± 0.07"
  expect tab.count(css(".retakes, .suspect, .odd")) == 0

  tab.click("Put back I = 80.1 in row 4")
  expect tab.value("I in row 4") == "8.0 80.1" and tab.count(css(".retakes li")) == 1
  tab.click("Exclude I = 8.0 in row 4")
  expect tab.value("I in row 4") == "[8.0] 80.1" and row_values(tab, 4)[1] == "80.10 ± 0.07"
}

test "a good retake of a pair clears its mark" {
  tab = open_circuit("8.0 80.1")
  tab.click("Retake I in row 4")
  expect tab.is_focused("I in row 4")
  enter(tab, "I in row 4", "8.0 8.1")
  expect tab.count(css(".retakes, .suspect, .odd")) == 0
}

test "a pair is the two repeats in use, wherever they are in the cell" {
  tab = open_circuit("8.0 [9.5] 80.1")
  expect tab.texts(css(".retakes li p"))
    == ["The two readings of I in row 4 disagree: 8.0 and 80.1."]
  tab.click("Exclude I = 80.1 in row 4")
  expect tab.value("I in row 4") == "8.0 [9.5] [80.1]"
}

test "a pair's entry fits a phone, even with long readings" {
  tab = open_circuit(each("8.0 80.1", "8.0 80.{"1".repeat(60)}"))
  tab.resize(320, 740)
  expect tab.count(css(".retakes button")) == 3
  expect not tab.overflows_horizontally(css(".retakes"))
  expect not tab.overflows_horizontally(css("html"))
}

test "a double click puts back just one reading" {
  tab = open_circuit("8.0 [8.1] [80.1]")
  tab.double_click("Put back I = 8.1 in row 4")
  expect tab.value("I in row 4") == "8.0 8.1 [80.1]"
}

test "a double click excludes just one reading" {
  // Without 8.0, the row is a stray, whose Exclude takes the place of the pair's.
  tab = open_circuit("80.1 8.0")
  tab.double_click("Exclude I = 8.0 in row 4")
  expect tab.value("I in row 4") == "80.1 [8.0]" and tab.is_checked("Use row 4 in the fit")
}

test "a double click on any button of these lists does just what one click does" {
  fourth = each("8.0 80.1", "8.0 9.5 801", "8.0 8.1 8.0 80.1 8001", "8.0 [8.1] [8.1] [80.1]")
  tab = open_circuit(fourth)
  fields = List.filled_by(6, row => "I in row {row + 1}")
  for entry in 1..=3 {
    for place in 1..=3 {
      button = css(":is(.retakes, .exclusions) li:nth-child({entry}) button:nth-of-type({place})")
      if tab.count(button) == 0 or tab.has_text(button, "Retake") { continue }
      tab.click(button)
      after_one = (fields.map(field => tab.value(field)), tab.texts(css(".exclusions p")))
      tab.click("Undo last change")
      tab.double_click(button)
      expect (fields.map(field => tab.value(field)), tab.texts(css(".exclusions p"))) == after_one
      tab.click("Undo last change")
      expect tab.value("I in row 4") == fourth
    }
  }
}

test "the other repeats' average has enough figures to show the gap" {
  tab = open_tab("/")
  enter(tab, "Readings of L", "2715.46 2715.46 2715.50 2715.46 2715.46")
  expect tab.is_visible("L = 2715.50 is far from its other repeats, which average 2715.46.")
}

test "the average that a mark gives is right, however many figures the readings have" {
  tab = open_tab("/")
  for whole in ["", "7", "27", "727", "2727", "72727", "2727272"] {
    usual = "{whole}1.462"
    enter(tab, "Readings of L", "{usual} {usual} {whole}1.496 {usual} {usual}")
    figures = tab.texts(css(".retakes li p")).map(sentence => sentence.replace(".", ""))
    expect figures.any(sentence => sentence.contains("average {usual.replace(".", "")}"))
  }
}

test "two slips in one column are both marked, until one is excluded" {
  tab = new_experiment()
  add_readings(tab, "I", "0.1")
  tab.paste("I in row 1", "2.0 2.1\n4.0 4.0\n6.0 6.1\n8.0 80.1\n10.0 99\n12.0 12.0")
  expect tab.texts(css(".retakes li p")) == [
    "The two readings of I in row 4 disagree: 8.0 and 80.1.",
    "The two readings of I in row 5 disagree: 10.0 and 99.",
  ]
  expect tab.texts(css(".row-number.suspect")) == ["4", "5"]

  tab.click("Exclude I = 80.1 in row 4")
  expect tab.texts(css(".row-number.suspect")) == ["5"]
}

test "two miscounts of a pendulum's swings are both marked, and stay in the result" {
  tab = open_tab("/")
  add_example(tab, "Gravity from a pendulum")
  pairs = ["25.34 25.42", "28.41 28.33", "31.05 32.65", "33.61 33.52", "35.85 37.70", "38.10 38.02"]
  tab.paste("L in row 1", "0.400\n0.500\n0.600\n0.700\n0.800\n0.900")
  tab.paste("t in row 1", pairs.join("\n"))
  expect headline(tab) == "g = 9.81 ± 0.04 m/s²" and tab.has_text(css(".fit-note"), "6 of 6 rows")
  expect tab.texts(css(".retakes li p")) == [
    "The two readings of t in row 3 disagree: 31.05 and 32.65.",
    "The two readings of t in row 5 disagree: 35.85 and 37.70.",
  ]

  for at, third in ["25.38", "28.36", "31.11", "33.55", "35.92", "38.05"] {
    enter(tab, "t in row {at + 1}", "{pairs[at]} {third}")
  }

  expect tab.texts(css(".retakes li p")) == [
    "t = 32.65 in row 3 is far from its other repeats, which average 31.08.",
    "t = 37.70 in row 5 is far from its other repeats, which average 35.885.",
  ]
}

test "a misreading among eight repeats is marked, and counts in their mean" {
  tab = new_experiment()
  add_constant(tab, "d", "0.01", "")
  enter(tab, "Readings of d", "0.48 0.47 0.48 0.49 0.84 0.47 0.48 0.48")
  expect tab.texts(css(".constants .amount")) == ["0.52 ± 0.05"]
  expect tab.texts(css(".retakes li p"))
    == ["d = 0.84 is far from its other repeats, which average 0.47857."]
}
