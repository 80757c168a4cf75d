import test_tabs { css, open_tab }
import ../page_helpers { headline, open_file, send_to_partner }

with test_tabs

test "a lab partner opens an exported experiment, and keeps her own" {
  tab = open_tab("/")
  tab.click("Exclude row 6")
  partner = send_to_partner(tab)
  expect tab.downloads().map(file => file.name) == ["Young-s-modulus-of-a-steel-wire.json"]
  expect headline(partner) == "E = 200 ± 7 GPa"
  partner.click("Notebook")
  expect partner.count(css("[role=menuitemradio]")) == 2
}

test "any other file is turned away" {
  tab = open_tab("/")
  open_file(tab, "[1, 2]".bytes)
  expect tab.is_visible("That file isn't an experiment from this page.")
  expect tab.is_disabled("Undo last change")
}

test "the table is exported with a line for each row" {
  tab = open_tab("/")
  tab.click("Export")
  tab.click("Table for a spreadsheet")
  lines = tab.downloads()[0].body.utf8_lossy().lines()
  expect lines.size == 9 and lines[1].starts_with("1,no,2.715,2.715,0.0005,0.48 0.47 0.49 0.48,")
}
