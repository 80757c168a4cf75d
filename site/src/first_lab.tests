// Follows "A first lab" in README.md, and takes what to type and what to expect from its text.
import test_tabs { BrowserTab, css, role }
import ./page_helpers { add_readings, headline, new_experiment, plot }

with test_tabs

const readme: Str = embed "../../README.md"

fn line_starting(start: Str) -> Text {
  readme.lines().first_where(line => line.starts_with(start)) else panic("no line has {start}")
}

// What a numbered step says to type or choose, which is what it has in backticks.
fn typed_in(step: Int) -> List<Text> {
  pieces = line_starting("{step}. ").split('`').list().map(piece => "{piece}")
  List.filled_by(pieces.size / 2, at => pieces[2 * at + 1])
}

// The table's cells in the order that they're typed, without its two lines of heading.
fn readings() -> List<Text> {
  rows = readme.lines().filter(line => line.starts_with("   |"))
  rows[2..].flat_map(row => row.split('|').list()[1..3].map(cell => "{cell.trim()}"))
}

fn fill_formula(tab: BrowserTab, step: Int) {
  for at, field in ["Symbol", "Unit", "Formula"] {
    tab.type(role(:field, field), typed_in(step)[at])
  }
}

test "the first lab in README.md gives the result that it says" {
  tab = new_experiment()
  for step in [2, 3] {
    [symbol, unit, division] = typed_in(step) else panic("the step gives three things")
    add_readings(tab, symbol, division, unit: unit)
  }

  tab.click("m in row 1")
  for cell in readings() {
    tab.type(css("input:focus"), cell)
    tab.press("enter")
  }

  tab.click(role(:button, "Formula"))
  fill_formula(tab, 5)
  tab.click("Add")
  plot(tab, typed_in(6)[0], typed_in(6)[1])
  tab.click("What to find")
  fill_formula(tab, 7)
  tab.click("Save")

  [first, second] = tab.texts(css(".ranking .source")) else panic("there are two sources")
  shares = tab.texts(css(".ranking .percent"))
  said = line_starting("The result is ")
  expect headline(tab) == "k = 25.02 ± 0.15 N/m" and said.contains("**{headline(tab)}**")
  expect said.contains("\"{tab.texts(css(".limit strong"))[0]}\"")
  expect said.contains("with {first} at {shares[0]} and {second} at {shares[1]}.")
  expect tab.count(css(".retakes")) == 0
}
