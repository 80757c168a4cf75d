import test_tabs { BrowserTab, css, open_tab, role, wait }
import ./page_helpers { add_example, add_formula, add_readings, enter, headline, new_experiment }

with test_tabs

test "an experiment is built from nothing" {
  tab = new_experiment()
  expect tab.is_visible("Add a column of readings") and tab.count(css(".headline")) == 0
  add_readings(tab, "n", "0")
  add_readings(tab, "w", "0.2", zero_error: "1")
  add_formula(tab, "h", "w / 2")
  tab.type("Horizontal axis", "n")
  tab.type("Vertical axis", "h")
  expect tab.has_text(css(".waiting"), "The line needs two full rows with different values of n.")
  for row in 1..=5 {
    enter(tab, "n in row {row}", "{row}")
    enter(tab, "w in row {row}", "{4 * row + 1}")
  }

  // Each h is uncertain by 0.05, and Sxx is 10.
  expect headline(tab) == "slope = 2.000 ± 0.016"
}

test "each experiment keeps its own readings" {
  tab = open_tab("/")
  enter(tab, "Title", "My wire")
  enter(tab, "m in row 1", "0.52")
  add_example(tab, "Discharge of a capacitor")
  tab.reload()
  expect headline(tab) == "C = 467 ± 6 µF"
  tab.click("Notebook")
  tab.click("My wire")
  expect tab.value("m in row 1") == "0.52"
}

test "an experiment is deleted only after a yes" {
  tab = open_tab("/")
  for (answer, title) in [("Cancel", "Young’s modulus of a steel wire"), ("Delete", "")] {
    tab.click("Notebook")
    tab.click("Delete this experiment")
    tab.click(answer)
    expect tab.value("Title") == title
  }
}

test "Undo and Redo take one entry at a time, by the keys too" {
  tab = open_tab("/")
  enter(tab, "m in row 1", "0.6")
  enter(tab, "x in row 1", "0.7")
  tab.press("ctrl+z")
  expect tab.value("m in row 1") == "0.6" and tab.value("x in row 1") == "0.6 0.6"
  tab.click("Undo last change")
  expect tab.value("m in row 1") == "0.50" and tab.is_disabled("Undo last change")
  tab.focus("Notebook")
  tab.press("ctrl+shift+z")
  expect tab.value("m in row 1") == "0.6"
}

test "a deletion's Undo brings back the readings, and goes once something else has changed" {
  tab = open_tab("/")
  tab.click("Change x")
  tab.click("Delete")
  tab.click(role(:button, "Undo"))
  expect headline(tab) == "E = 192 ± 11 GPa"
  tab.click("Delete row 1")
  expect tab.is_visible("Deleted row 1.")
  enter(tab, "m in row 1", "1.02")
  expect not tab.is_visible("Deleted row 1.")
}

test "two tabs keep each other's readings, and neither can undo the other's" {
  (first, second) = (open_tab("/"), open_tab("/"))
  enter(first, "m in row 1", "0.52")
  first.click("Change x")
  wait(1s)
  enter(second, "m in row 2", "1.02")
  wait(1s)
  expect first.count(role(:dialog)) == 0 and not first.is_visible("Smallest division")
  expect first.value("m in row 2") == "1.02" and second.value("m in row 1") == "0.52"
  expect first.is_disabled("Undo last change")
}

test "a browser that can't save still works out the answer" {
  tab = open_tab("/")
  tab.set_storage_full(true)
  tab.click("Use row 6 in the fit")
  enter(tab, "m in row 9", "4.5")
  expect headline(tab) == "E = 200 ± 7 GPa" and tab.value("m in row 9") == "4.5"
}

test "a yes doesn't delete an experiment that another tab has opened since the question" {
  (first, second) = (open_tab("/"), open_tab("/"))
  first.click("Notebook")
  first.click("Delete this experiment")
  add_example(second, "Gravity from a pendulum")
  wait(1s)
  first.click("Delete")
  expect first.value("Title") == "Gravity from a pendulum"
}

test "an example is called made-up only until the student changes it" {
  tab = open_tab("/")
  expect tab.is_visible("A made-up example")
  enter(tab, "m in row 1", "0.52")
  expect not tab.is_visible("A made-up example")
}

test "a deletion's Undo doesn't take back a reading that was just typed" {
  tab = open_tab("/")
  tab.click("Delete row 2")
  tab.type("m in row 1", "0.7")
  if tab.is_visible("Deleted row 2.") { tab.click(role(:button, "Undo")) }
  expect tab.value("m in row 1") == "0.7"
}

test "a title is kept without Enter" {
  tab = open_tab("/")
  tab.type("Title", "My ")
  wait(1s)
  expect tab.value("Title") == "My "
  tab.reload()
  expect tab.value("Title") == "My "
}

// The screen shows a field as <its name: "its value">.
fn text_fields(tab: BrowserTab) -> List<Text> {
  names = tab.screen().split('<').list()[1..].map(field => "{field.cut(':').0}")
  names.filter(name => tab.count(css(`input[aria-label="` + name + `"]`)) == 1)
}

test "what's typed in any field outlasts the page, and no notice offers to undo it" {
  set_time_limit(120s)
  tab = open_tab("/")
  for _ in 0..6 { tab.press_in("Delete row 1", "enter") }
  fields = text_fields(tab)
  expect fields.size == 9
  for field in fields {
    fresh = open_tab("/", browser: field)
    fresh.click("Delete row 8")
    expect fresh.is_visible("Deleted row 8.")
    fresh.type(field, "7")
    is_offered = fresh.is_visible("Deleted row 8.")
    fresh.hide()
    fresh.close()
    expect (field, is_offered, open_tab("/", browser: field).value(field)) == (field, false, "7")
  }
}
