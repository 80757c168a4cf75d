import test_tabs { BrowserTab, css, open_tab, role, wait }
import ../page_helpers {
  add_readings, enter, headline, new_experiment, open_file, reload_with, row_values, set_goal,
}
import ../rules/exchange
import ../rules/helpers { constant, lab_with, reading }

with test_tabs

test "Enter goes along the row, and then to a new one" {
  tab = open_tab("/")
  enter(tab, "m in row 9", "4.5")
  expect tab.is_focused("x in row 9")
  enter(tab, "x in row 9", "3.8")
  expect tab.is_focused("m in row 10")
  expect row_values(tab, 9)[1] == "3.60 ± 0.07"
}

test "the arrows go down a column, and add no empty rows" {
  tab = open_tab("/")
  tab.type("m in row 9", "4.5")
  tab.press("down")
  expect tab.is_focused("m in row 10")
  tab.press("down")
  expect tab.is_focused("m in row 10")
  tab.press("up")
  expect tab.is_focused("m in row 9") and tab.value("m in row 9") == "4.5"
}

test "a block from a spreadsheet fills the readings, and adds rows" {
  tab = open_tab("/")
  tab.paste("m in row 8", "5\t4.2 4.2\r\n6\t5.0\r\n" + "7\t5.8\r\n".repeat(30))
  expect tab.value("m in row 7") == "3.50" and tab.value("m in row 8") == "5"
  expect row_values(tab, 9)[..2] == ["6.000 ± 0.010", "4.80 ± 0.07"]
  expect tab.value("x in row 39") == "5.8" and tab.value("x in row 40") == ""
}

test "a block that's too wide changes nothing" {
  tab = open_tab("/")
  tab.paste("x in row 1", "5\n6\t7")
  expect tab.value("x in row 1") == "0.6 0.6"
  expect tab.is_visible("Nothing was pasted, since it has more columns than there are to fill.")
}

test "half a number isn't plotted, but a reading is kept after a pause" {
  tab = open_tab("/")
  tab.type("m in row 1", "0.7 ")
  expect row_values(tab, 1)[0] == "0.500 ± 0.010"
  wait(1s)
  expect row_values(tab, 1)[0] == "0.700 ± 0.010" and tab.value("m in row 1") == "0.7 "
  tab.reload()
  expect row_values(tab, 1)[0] == "0.700 ± 0.010"
}

test "leaving the page keeps a reading that was just typed" {
  tab = open_tab("/")
  tab.type("m in row 1", "0.7")
  tab.hide()
  tab.close()
  expect open_tab("/").value("m in row 1") == "0.7"
}

test "a reading that was just typed is kept before whatever comes next" {
  tab = open_tab("/")
  tab.type("m in row 2", "1.1")
  tab.type("m in row 3", "1.6")
  tab.click("Delete row 1")
  tab.type("m in row 3", "9")
  tab.paste("m in row 3", "2.1\n2.6")
  tab.type("Readings of L", "3")
  tab.click("Change L")
  expect tab.value(role(:field, "Readings")) == "3"
  tab.click("Cancel")
  tab.type("m in row 5", "3.1")
  tab.click("Export")
  tab.click("Table for a spreadsheet")
  expect tab.downloads()[0].body.contains(",3.1,3.1,")
  tab.type("m in row 6", "3.6")
  tab.click("New experiment")
  wait(1s)
  tab.click("Undo last change")
  expect [1, 2, 3, 4, 5, 6].map(row => tab.value("m in row {row}"))
    == ["1.1", "1.6", "2.1", "2.6", "3.1", "3.6"]
}

test "a click straight after typing lands where it was aimed" {
  tab = open_tab("/")
  tab.resize(1280, 800)

  // Asking for a box moves the test to Chromium, where a new row really does push the button down.
  _ = tab.bounding_box("Exclude row 6")
  tab.type("m in row 9", "4.5")
  tab.click("Exclude row 6")
  expect tab.texts(css(".row-number.excluded")) == ["6"]
    and row_values(tab, 9)[0] == "4.500 ± 0.010"
}

const thousands_advice =
  "Leave out the space between thousands, and put an ordinary space between repeats."

test "a spreadsheet's space between thousands is refused, and stays in its cell" {
  split = "1{each("\u{a0}", "\u{202f}", "\u{2009}")}250"
  tab = new_experiment()
  add_readings(tab, "n", "1")
  tab.paste("n in row 1", "751\n{split}\n1 250")
  expect [1, 2, 3].map(row => row_values(tab, row)) == [["751.0 ± 0.5"], [], ["130 ± 120"]]
  expect tab.texts(css(".readings tbody tr:nth-child(2) .mistake")) == [thousands_advice]
  tab.reload()
  expect tab.value("n in row 2") == split and tab.attribute("n in row 2", "aria-invalid") == "true"
}

test "a space between thousands is refused in what's measured once" {
  split = "2{each("\u{a0}", "\u{202f}", "\u{2009}")}715"
  tab = open_tab("/")
  enter(tab, "Readings of L", split)
  expect tab.value("Readings of L") == split
  expect tab.texts(css(".constants .amount")) == ["0.460 ± 0.006", "0.166 ± 0.005"]
  expect tab.texts(css(".constants .mistake")) == [thousands_advice]
}

test "a block's blank cell empties the one that it covers" {
  tab = open_tab("/")
  tab.paste("m in row 1", "0.7\t\n1.2\t1.1")
  expect [1, 2, 3].map(row => (tab.value("m in row {row}"), tab.value("x in row {row}")))
    == [("0.7", ""), ("1.2", "1.1"), ("1.50", "1.4 1.4")]
  expect tab.has_text(css(".fit-note"), "fit to 7 of 8 rows")
}

test "a blank cell and a reading, copied from one column, each land in their own row" {
  tab = open_tab("/")
  tab.paste("x in row 1", "\r\n1.1\r\n")
  expect [1, 2, 3].map(row => tab.value("x in row {row}")) == ["", "1.1", "1.4 1.4"]
}

test "a block replaces just the cells that it covers, whichever of its own are blank" {
  set_time_limit(120s)
  (height, width) = each((2, 1), (3, 1), (1, 2), (2, 2))
  tab = open_tab("/")
  fields = [1, 2, 3, 4].flat_map(row => ["m in row {row}", "x in row {row}"])
  before = fields.map(field => tab.value(field))
  for filled in 0..1 << (height * width) {
    cells =
      List.filled_by(height * width, at => if (filled >> at) & 1 == 1 { "9.{at}" } else { "" })
    var wanted = copy before
    for at, cell in cells { wanted[2 * (at / width) + at % width] = cell }
    tab.paste(
      "m in row 1",
      cells.chunks(width).list().map(line => "{line.join("\t")}\r\n").join(""),
    )
    expect fields.map(field => tab.value(field)) == wanted
    tab.click("Undo last change")
  }
}

test "one cell from a spreadsheet is pasted as if it were typed" {
  tab = open_tab("/")
  tab.type("x in row 1", "0.6 ")
  tab.paste("x in row 1", each("0.7", "0.7\n", "0.7\r\n"))
  expect tab.value("x in row 1").trim() == "0.6 0.7" and tab.value("x in row 2") == "1.0 1.1"
}

fn counts() -> BrowserTab {
  tab = new_experiment()
  add_readings(tab, "n", "1")
  set_goal(tab, "mean(n)")
  tab
}

test "a pasted cell with its repeats on two lines shows both, and keeps them when it's edited" {
  tab = counts()
  tab.paste("n in row 1", "\"751\n748\"\r\n750\r\n752\r\n")
  expect tab.value("n in row 1") == "751 748" and headline(tab) == "mean(n) = 750.5 ± 0.8"

  for key in ["end", "space", "7", "5", "0"] { tab.press_in("n in row 1", key) }
  tab.press("enter")
  expect tab.value("n in row 1") == "751 748 750" and headline(tab) == "mean(n) = 750.6 ± 0.7"

  tab.paste("n in row 4", "\"751\n748\"\r\n")
  expect tab.value("n in row 4") == "751 748"
}

test "a saved cell shows the readings that it counts, whatever is between them" {
  set_time_limit(120s)
  first = each("", ",", ";", "\n", "\u{a0}")
  tab = open_tab("/")
  for second in [" ", "\t", "\n", "\r", "\r\n", "\u{b}", "\u{c}", "\u{85}", "\u{2028}"] {
    cell = "751{first}{second}748{second}[9]"
    var lab = lab_with([("n", reading(1.0)), ("k", constant(1.0, cell))], [])
    lab.set_cell(1, 0, cell)
    open_file(tab, exchange.to_json(lab).bytes)
    counted = tab.texts(css(`[aria-label="Observations"] :is(.amount, .mistake, .exclusions p)`))

    // Each field shows the same, and typing what it shows changes nothing.
    shown = tab.value("n in row 1")
    tab.click("Change k")
    expect tab.value(role(:field, "Readings")) == shown and tab.value("Readings of k") == shown
    tab.click("Cancel")
    for field in ["n in row 1", "Readings of k"] { enter(tab, field, " {shown}") }
    expect tab.texts(css(`[aria-label="Observations"] :is(.amount, .mistake, .exclusions p)`))
      == counted
  }
}

test "a line break in a cell that was already saved is a space, even after a comma" {
  (saved, shown) =
    each(("751\n748", "751 748"), ("751\r\n748", "751 748"), ("751,\n748", "751, 748"))
  lab = exchange.to_json(lab_with([("n", reading(1.0))], [saved]))
  tab = open_tab("/")
  reload_with(tab, lab)
  expect tab.value("n in row 1") == shown and row_values(tab, 1) == ["749.5 ± 1.6"]
}
