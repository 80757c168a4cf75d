// The warning under a result that takes the sine of degrees.
import test_tabs { BrowserTab, css, open_tab }
import ../page_helpers { add_constant, set_goal, set_unit }

with test_tabs

// The two angles have no unit yet.
fn prism() -> BrowserTab {
  tab = open_tab("/")
  tab.click("New experiment")
  add_constant(tab, "A", "0.1", "60.0")
  add_constant(tab, "D", "0.1", "38.9")
  set_goal(tab, "sin((A + D) / 2) / sin(A / 2)")
  tab
}

// The result, and any warning under it.
fn result_of(tab: BrowserTab) -> List<Text> {
  tab.texts(css(`.headline strong, [aria-label="Result"] > .alert`))
}

test "a result that takes the sine of degrees has a warning, until the formula converts them" {
  tab = prism()
  expect result_of(tab) == ["0.74 ± 0.02"]

  for symbol in ["A", "D"] { set_unit(tab, symbol, "°") }
  warning = "A is in degrees, so write rad(A)."
  expect result_of(tab) == ["0.74 ± 0.02", warning]
  tab.reload()
  expect result_of(tab) == ["0.74 ± 0.02", warning]

  tab.click("Export")
  tab.click("File to open here later")
  partner = open_tab("/", browser: "phone")
  partner.add_file("prism.json", "application/json", tab.downloads()[0].body)
  partner.type(css("input[type=file]"), "prism.json")
  expect result_of(partner) == ["0.74 ± 0.02", warning]
  partner.set_printing(true)
  expect partner.is_visible(warning)

  set_goal(tab, "sin(rad(A + D) / 2) / sin(rad(A) / 2)")
  expect result_of(tab) == ["1.5197 ± 0.0008"]
}
