import test_tabs { css, open_tab }
import ./page_helpers {
  add_formula, add_readings, enter, headline, notes_on, open_file, reload_with, set_accuracy,
  set_goal, set_instrument,
}

with test_tabs

test "the page fits a phone, even with a long formula" {
  tab = open_tab("/")
  tab.resize(360, 740)
  add_formula(tab, "k", "L + ".repeat(40) + "d")
  expect not tab.overflows_horizontally(css("html"))
}

test "a saved notebook that can't be read gives way to the example, and says so" {
  tab = open_tab("/")
  tab.store(:unsent, "notebook", `{"experiments": [], "open_at": 0}`)
  tab.reload()
  expect tab.has_text(css(".alert"), "can't be read") and headline(tab) == "E = 192 ± 11 GPa"
}

test "extreme readings blank no panel" {
  x = each("1e300", "-1e300", "1e150", "1e-320", "0", "0.2")
  tab = open_tab("/")
  enter(tab, "x in row 1", x)
  enter(tab, "m in row 1", x)
  enter(tab, "Readings of L", x)
  expect tab.texts(css(".panel h2")) == ["Observations", "Result", "Graph", "Worked row"]
}

test "nothing that's pressed or typed at random breaks the page" {
  set_time_limit(120s)
  open_tab("/").run_random_steps(150)
}

test "a table of nine columns fits on the printed page" {
  tab = open_tab("/")
  for symbol in ["a", "b", "c", "e", "f"] { add_formula(tab, symbol, "σ * ε * 1e7") }

  // This is the width of A4 between its margins.
  tab.resize(720, 1000)
  tab.set_printing(true)
  expect not tab.overflows_horizontally(css("html"))
}

test "nothing runs off the printed page, whatever the columns hold" {
  (count, formula, cell) = each(
    (6, "-σ * ε * 1e-7", ""),
    (3, "σ * ε + σ * ε + σ * ε + σ * ε + σ * ε + σ * ε", ""),
    (2, "", "25.41 25.28 25.47"),
  )
  tab = open_tab("/")
  for symbol in List.filled_by(count, at => "k{at}") {
    if cell.is_empty() {
      add_formula(tab, symbol, formula)
    } else {
      add_readings(tab, symbol, "0.01")
      enter(tab, "{symbol} in row 1", cell)
    }
  }

  tab.resize(720, 1000)
  tab.set_printing(true)
  expect not tab.overflows_horizontally(css("html"))
}

test "accuracy and sharing are shown on a phone and on paper, and fit both" {
  tab = open_tab("/")
  set_accuracy(tab, "x", percent: "0.25", fixed: "0.0125")
  for symbol in ["L", "d", "m"] { set_instrument(tab, symbol, "x") }
  for (width, is_printing) in [(360, false), (720, true)] {
    tab.resize(width, 1000)
    tab.set_printing(is_printing)
    expect notes_on(tab, "m")[1..]
      == ["accuracy 0.25% and ± 0.0125", "same instrument as L, d and x"]
    expect tab.is_visible("same instrument as d, m and x")
    expect not tab.overflows_horizontally(css("html"))
  }
}

// The page wrote this before it had accuracy. The two columns have equal settings.
const older_experiment = `{"title":"Old","graph":{"x":1,"y":2,"is_weighted":true,`
  + `"is_through_origin":false},"goal":{"symbol":"","unit":"","formula":"slope"},"scale_rule":"half",`
  + `"columns":[{"id":1,"symbol":"A","label":"","unit":"","kind":{"reading":{"division":0.2,`
  + `"zero_error":0}}},{"id":2,"symbol":"B","label":"","unit":"","kind":{"reading":{"division":0.2,`
  + `"zero_error":0}}}],"rows":[{"cells":[[1,"1"],[2,"1"]],"is_excluded":false},`
  + `{"cells":[[1,"2"],[2,"2"]],"is_excluded":false}]}`

test "an older notebook or file opens with the same answer, and nothing shared" {
  tab = open_tab("/")
  if each(false, true) {
    open_file(tab, older_experiment.bytes)
  } else {
    reload_with(tab, older_experiment)
  }

  expect headline(tab) == "slope = 1.0 ± 0.2" and notes_on(tab, "B") == ["division 0.2"]
}

test "an older experiment with a column that's called mean gives the same answer" {
  tab = open_tab("/")
  called_mean = older_experiment.replace(`"symbol":"B"`, `"symbol":"mean"`)
  open_file(tab, called_mean.bytes)
  expect headline(tab) == "slope = 1.0 ± 0.2"

  add_formula(tab, "twice", "2 * mean")
  set_goal(tab, "mean(twice) - mean(mean)")
  expect tab.texts(css(".mean .conclusion"))
    == ["mean(twice) = 3.0 ± 1.0", "mean(mean) = 1.5 ± 0.5"]
  tab.click("Change mean")
  tab.type("Symbol", "B")
  tab.click("Save")
  expect tab.texts(css(".mean .conclusion")) == ["mean(twice) = 3.0 ± 1.0", "mean(B) = 1.5 ± 0.5"]
}
