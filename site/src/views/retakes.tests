import test_tabs { css, open_tab }
import ../page_helpers { add_example, enter, headline, row_values }

with test_tabs

test "a stray row is marked, and stays in the fit until it's excluded" {
  tab = open_tab("/")
  expect tab.texts(css(".retakes li p"))
    == ["Row 6 is 32 MPa below the line through the others, where about 6 would be usual."]
  expect tab.texts(css(".row-number.suspect")) == ["6"]
  expect headline(tab) == "E = 192 ± 11 GPa"

  tab.click("Exclude row 6")
  expect headline(tab) == "E = 200 ± 7 GPa" and tab.count(css(".retakes")) == 0
  expect tab.texts(css(".row-number.excluded")) == ["6"] and tab.value("x in row 6") == "3.1 3.0"

  tab.click("Put back Row 6")
  expect headline(tab) == "E = 192 ± 11 GPa" and tab.count(css(".exclusions")) == 0
}

test "a good retake clears the mark" {
  tab = open_tab("/")
  tab.click("Retake row 6")
  expect tab.is_focused("m in row 6")
  enter(tab, "x in row 6", "2.6 2.6")
  expect tab.count(css(".retakes, .suspect")) == 0 and headline(tab) == "E = 200 ± 7 GPa"
}

test "an odd repeat stays in its mean until it's excluded" {
  tab = open_tab("/")
  add_example(tab, "Gravity from a pendulum")
  expect tab.texts(css(".retakes li p"))
    == ["t = 38.85 in row 4 is far from its other repeats, which average 37."]
  expect tab.texts(css(".row-number.suspect")) == ["4"]
  expect row_values(tab, 4)[1] == "37.6 ± 0.6"

  tab.click("Exclude t = 38.85 in row 4")
  expect tab.value("t in row 4") == "36.94 [38.85] 37.06"
    and row_values(tab, 4)[1] == "37.00 ± 0.06"
  expect headline(tab) == "g = 9.81 ± 0.03 m/s²"

  tab.click("Put back t = 38.85 in row 4")
  expect tab.value("t in row 4") == "36.94 38.85 37.06"
}

test "a constant's odd repeat is marked too" {
  tab = open_tab("/")
  enter(tab, "Readings of d", "0.48 0.47 0.98 0.49 0.48")
  tab.click("Retake d = 0.98")
  expect tab.is_focused("Readings of d")
  tab.click("Exclude d = 0.98")
  expect tab.texts(css(".constants .amount"))[1] == "0.460 ± 0.006"
}

test "Exclude leaves a repeat alone if it has just been typed over" {
  tab = open_tab("/")
  add_example(tab, "Gravity from a pendulum")
  tab.type("t in row 4", "36.94 37.01 37.06")
  tab.click("Exclude t = 38.85 in row 4")
  expect tab.value("t in row 4") == "36.94 37.01 37.06"
}

test "a stray on the other side is said to be above the line" {
  tab = open_tab("/")
  enter(tab, "x in row 6", "2.1")
  expect tab.has_text(css(".retakes"), "Row 6 is 38 MPa above the line")
}
