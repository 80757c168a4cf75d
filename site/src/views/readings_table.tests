import test_tabs { css, open_tab }
import ../page_helpers { enter, row_values }

with test_tabs

test "each cell shows its value with the zero error taken off" {
  tab = open_tab("/")
  expect tab.texts(css(".constants .amount"))
    == ["2.7150 ± 0.0005", "0.460 ± 0.006", "0.166 ± 0.005"]
  expect row_values(tab, 2) == ["1.000 ± 0.010", "0.85 ± 0.07", "59.0 ± 1.8", "0.31 ± 0.03"]
  expect tab.has_text(css(".readings thead"), "division 0.1, zero +0.2")
}

test "a changed constant reaches every row" {
  tab = open_tab("/")
  enter(tab, "Readings of L", "1")
  expect row_values(tab, 1)[3] == "0.40 ± 0.05" and row_values(tab, 8)[3] == "3.20 ± 0.05"
}

test "typing in the blank row adds a row, which is there after a reload" {
  tab = open_tab("/")
  enter(tab, "m in row 9", "4.5")
  tab.reload()
  expect row_values(tab, 9) == ["4.500 ± 0.010", "266 ± 7"]
  expect tab.value("m in row 10") == ""
}

test "a slip stays in its cell to be mended, and says what's wrong" {
  tab = open_tab("/")
  enter(tab, "x in row 1", "0,6")
  expect tab.value("x in row 1") == "0,6" and tab.attribute("x in row 1", "aria-invalid") == "true"
  expect tab.is_visible("Use a point for decimals, and a space between repeats.")
  expect row_values(tab, 1) == ["0.500 ± 0.010", "29.5 ± 1.0"]
}

test "deleting a row moves the later ones up, with their ticks" {
  tab = open_tab("/")
  tab.click("Use row 3 in the fit")
  tab.click("Delete row 2")
  expect tab.value("m in row 2") == "1.50" and tab.value("m in row 8") == ""
  expect not tab.is_checked("Use row 2 in the fit") and tab.is_checked("Use row 3 in the fit")
}

test "a double click deletes just one row" {
  tab = open_tab("/")
  tab.double_click("Delete row 2")
  expect tab.value("m in row 2") == "1.50"
}
