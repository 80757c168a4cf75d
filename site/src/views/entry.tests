import test_tabs { open_tab }
import ../page_helpers { enter, row_values }

with test_tabs

test "Enter goes along the row, and then to a new one" {
  tab = open_tab("/")
  enter(tab, "m in row 9", "4.5")
  expect tab.is_focused("x in row 9")
  enter(tab, "x in row 9", "3.8")
  expect tab.is_focused("m in row 10")
  expect row_values(tab, 9)[1] == "3.60 ± 0.05"
}

test "the arrows go down a column, and add no empty rows" {
  tab = open_tab("/")
  tab.type("m in row 9", "4.5")
  tab.press("down")
  expect tab.is_focused("m in row 10")
  tab.press("down")
  expect tab.is_focused("m in row 10")
  tab.press("up")
  expect tab.is_focused("m in row 9") and tab.value("m in row 9") == "4.5"
}

test "a block from a spreadsheet fills the readings, and adds rows" {
  tab = open_tab("/")
  tab.paste("m in row 8", "5\t4.2 4.2\r\n6\t5.0\r\n" + "7\t5.8\r\n".repeat(30))
  expect tab.value("m in row 7") == "3.50" and tab.value("m in row 8") == "5"
  expect row_values(tab, 9)[..2] == ["6.000 ± 0.010", "4.80 ± 0.05"]
  expect tab.value("x in row 39") == "5.8" and tab.value("x in row 40") == ""
}

test "a block that's too wide changes nothing" {
  tab = open_tab("/")
  tab.paste("x in row 1", "5\n6\t7")
  expect tab.value("x in row 1") == "0.6 0.6"
  expect tab.is_visible("Nothing was pasted, since it has more columns than there are to fill.")
}
