// The warning under a result that takes the sine of degrees.
import random
import test_tabs { BrowserTab, css, open_tab }
import ../page_helpers {
  add_constant, enter, fill_readings, new_experiment, send_to_partner, set_goal, set_instrument,
  set_unit,
}

with test_tabs

// The two angles have no unit yet.
fn prism() -> BrowserTab {
  tab = new_experiment()
  add_constant(tab, "A", "0.1", "60.0")
  add_constant(tab, "D", "0.1", "38.9")
  set_goal(tab, "sin((A + D) / 2) / sin(A / 2)")
  tab
}

fn amount_and_warning(tab: BrowserTab) -> List<Text> {
  tab.texts(css(`.headline strong, [aria-label="Result"] > .alert`))
}

test "a result that takes the sine of degrees has a warning, until the formula converts them" {
  tab = prism()
  expect amount_and_warning(tab) == ["0.74 ± 0.02"]

  for symbol in ["A", "D"] { set_unit(tab, symbol, "°") }
  warning = "A is in degrees, so write rad(A)."
  expect amount_and_warning(tab) == ["0.74 ± 0.02", warning]
  tab.reload()
  expect amount_and_warning(tab) == ["0.74 ± 0.02", warning]

  partner = send_to_partner(tab)
  expect amount_and_warning(partner) == ["0.74 ± 0.02", warning]
  partner.set_printing(true)
  expect partner.is_visible(warning)

  set_goal(tab, "sin(rad(A + D) / 2) / sin(rad(A) / 2)")
  expect amount_and_warning(tab) == ["1.5197 ± 0.0008"]
}

test "the sine of a mean of degrees has a warning too" {
  tab = new_experiment()
  fill_readings(tab, "θ", "1", ["29", "30", "31"])
  set_unit(tab, "θ", "°")
  set_goal(tab, "sin(mean(θ))")
  expect amount_and_warning(tab) == ["−0.99 ± 0.09", "θ is in degrees, so write rad(mean(θ))."]
  set_goal(tab, "sin(rad(mean(θ)))")
  expect amount_and_warning(tab) == ["0.500 ± 0.009"]
}

test "whatever is edited, the result has just the warning that its form would show" {
  set_time_limit(120s)
  var rng = random.new(each(1, 2)), warned = 0
  tab = prism()
  for _ in 0..20 {
    (symbol, other) = if rng.chance(0.5) { ("A", "D") } else { ("D", "A") }
    match rng.below(6) {
      0 | 1 => {
        set_instrument(tab, symbol, "An instrument of its own")
        set_unit(tab, symbol, ["°", "deg", "rad"][rng.below(3)])
      }
      2 => set_instrument(tab, symbol, other)
      3 => set_goal(tab, "{other} * {["cos({symbol})", "tan(rad({symbol}))"][rng.below(2)]}")
      4 => enter(tab, "Readings of {symbol}", ["", "30"][rng.below(2)])
      else => set_goal(tab, "sin(A - D)")
    }

    shown = tab.texts(css(`[aria-label="Result"] > .alert`))
    tab.click("What to find")
    expect shown == tab.texts(css("dialog .alert"))
    tab.click("Cancel")
    warned += shown.size
  }

  expect 0 < warned < 20
}
