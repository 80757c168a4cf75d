import test_tabs { css, open_tab }
import ../page_helpers { headline, row_values, worked_lines }

with test_tabs

test "the number of figures changes what's shown, and nothing that's worked out" {
  tab = open_tab("/")
  working = tab.texts(css(".worked dd, .ranking li"))
  tab.click("Method")
  tab.type("An uncertainty is shown to", "Always one figure")
  tab.click("Done")
  expect headline(tab) == "E = 190 ± 10 GPa"
  expect row_values(tab, 1) == ["0.50 ± 0.01", "0.40 ± 0.05", "30 ± 1", "0.15 ± 0.02"]
  expect tab.texts(css(".equation dd")) == ["190 ± 10 MPa per mm/m", "2 ± 7 MPa"]
  expect tab.texts(css(".answer .conclusion")) == ["E = 190 ± 10 GPa"]
  expect tab.attribute(css(".main-plot .chosen"), "data-tip")
    == "Row 1: ε = 0.15 ± 0.02 mm/m, σ = 30 ± 1 MPa"
  expect tab.texts(css(".worked dd, .ranking li")) == working
}

test "a course's rule for a division reaches the cells and the working" {
  tab = open_tab("/")
  for (rule, shown, sum) in [
    ("One division", "0.50 ± 0.02", "0.02"),
    ("Division ÷ √12", "0.500 ± 0.006", "0.02 / √12 = 0.00577"),
  ] {
    tab.click("Method")
    tab.type("One reading is uncertain by", rule)
    tab.click("Done")
    expect row_values(tab, 1)[0] == shown
    expect worked_lines(tab, 3)[1] == "Division: {sum}"
  }
}

test "a new experiment starts with the course's rule" {
  tab = open_tab("/")
  tab.click("Method")
  tab.type("One reading is uncertain by", "One division")
  tab.click("Done")
  tab.click("New experiment")
  tab.click("Method")
  expect tab.value("One reading is uncertain by") == "whole"
}

test "the method says which cells are wild, and what that changes" {
  tab = open_tab("/")
  tab.click("Method")
  expect tab.texts(css(".method dt")).has("Wild cells")
  expect tab.has_text(css(".method"), "wild if its standard deviation is more than five times")
  expect tab.has_text(css(".method"), "adds neither scatter nor degrees of freedom")
}

test "the method explains accuracy, and columns that share an instrument" {
  tab = open_tab("/")
  tab.click("Method")
  expect tab.texts(css(".method dt"))[1..3] == ["Accuracy", "Sharing"]
  expect tab.has_text(css(".method"), "is divided by √3 under “Division ÷ √12”")
}

test "the method explains the mean of a column" {
  tab = open_tab("/")
  tab.click("Method")
  expect tab.texts(css(".method dt")).has("Means")
  expect tab.has_text(css(".method"), "so that the two together come to s/√n")
  expect tab.has_text(css(".method"), "The scatter between rows counts once, for the whole formula")
}

test "the method says when a lone reading borrows its column's scatter" {
  tab = open_tab("/")
  tab.click("Method")
  expect tab.texts(css(".method dt")).has("Lone readings")
  expect tab.has_text(css(".method"), "only borrows if there are three or more such cells")
}
