// Steps and questions that several of the page's tests share.
import test_tabs { BrowserTab, css, open_tab, role }

pub fn new_experiment() -> BrowserTab {
  tab = open_tab("/")
  tab.click("New experiment")
  tab
}

pub fn open_file(tab: BrowserTab, body: [u8]) {
  tab.add_file("saved.json", "application/json", body)
  tab.type(css("input[type=file]"), "saved.json")
}

// Saves the experiment to a file, and returns a lab partner's tab in which that has been opened.
pub fn send_to_partner(tab: BrowserTab) -> BrowserTab {
  tab.click("Export")
  tab.click("File to open here later")
  partner = open_tab("/", browser: "phone")
  open_file(partner, tab.downloads()[0].body)
  partner
}

// Reloads the page, as if the browser had kept a notebook of just this experiment.
pub fn reload_with(tab: BrowserTab, experiment: Str) {
  tab.store(:unsent, "notebook", `{"experiments":[` + experiment + `],"open_at":0}`)
  tab.reload()
}

pub fn enter(tab: BrowserTab, field: Str, text: Str) {
  tab.type(field, text)
  tab.press("enter")
}

// Returns the values that the table shows in a row, which counts from 1.
pub fn row_values(tab: BrowserTab, number: Int) -> List<Text> {
  tab.texts(css(".readings tbody tr:nth-child({number}) .amount"))
}

pub fn add_readings(
  tab: BrowserTab,
  symbol: Str,
  division: Str,
  zero_error: Str = "",
  unit: Str = "",
) {
  tab.click(role(:button, "Readings"))
  tab.type("Symbol", symbol)
  tab.type("Unit", unit)
  tab.type("Smallest division", division)
  tab.type("Zero error", zero_error)
  tab.click("Add")
}

pub fn add_constant(tab: BrowserTab, symbol: Str, division: Str, cell: Str) {
  tab.click("Measured once")
  tab.type("Symbol", symbol)
  tab.type("Smallest division", division)
  tab.type(role(:field, "Readings"), cell)
  tab.click("Add")
}

pub fn set_accuracy(tab: BrowserTab, symbol: Str, percent: Str = "", fixed: Str = "") {
  tab.click("Change {symbol}")
  tab.type("Percent accuracy", percent)
  tab.type("Fixed accuracy", fixed)
  tab.click("Save")
}

pub fn set_unit(tab: BrowserTab, symbol: Str, unit: Str) {
  tab.click("Change {symbol}")
  tab.type("Unit", unit)
  tab.click("Save")
}

pub fn set_instrument(tab: BrowserTab, symbol: Str, same_as: Str) {
  tab.click("Change {symbol}")
  tab.type("Same instrument as", same_as)
  tab.click("Save")
}

// Returns what a column's heading says under its name.
pub fn notes_on(tab: BrowserTab, symbol: Str) -> List<Text> {
  tab.texts(css(`[aria-label="Change ` + symbol + `"] small`))
}

pub fn add_formula(tab: BrowserTab, symbol: Str, formula: Str) {
  tab.click(role(:button, "Formula"))
  tab.type("Symbol", symbol)
  tab.type(role(:field, "Formula"), formula)
  tab.click("Add")
}

pub fn plot(tab: BrowserTab, y: Str, x: Str) {
  tab.type("Vertical axis", y)
  tab.type("Horizontal axis", x)
}

pub fn set_goal(tab: BrowserTab, formula: Str) {
  tab.click("What to find")
  tab.type(role(:field, "Formula"), formula)
  tab.click("Save")
}

// Adds a column of readings, and fills it from the first row.
pub fn fill_readings(tab: BrowserTab, symbol: Str, division: Str, cells: [Str]) {
  add_readings(tab, symbol, division)
  for row, cell in cells { enter(tab, "{symbol} in row {row + 1}", cell) }
}

// A new experiment that plots these readings of y, each ± 0.1, against an x that counts from 1.
pub fn line_through(cells: [Str]) -> BrowserTab {
  tab = new_experiment()
  counts = List.filled_by(cells.size, row => "{row + 1}")
  fill_readings(tab, "x", "0", counts.map(count => count[..]))
  fill_readings(tab, "y", "0.2", cells)
  plot(tab, "y", "x")
  tab
}

// Returns the lines of one of the worked row's steps, which count from 1, each as "label: sum".
pub fn worked_lines(tab: BrowserTab, step: Int) -> List<Text> {
  texts = tab.texts(css(".worked li:nth-child({step}) :is(dt, dd)"))
  texts.chunks(2).list().map(line => line.join(": "))
}

// A fraction's layout puts spaces in its text, so typeset formulas are compared without any.
pub fn math_texts(tab: BrowserTab, selector: Str) -> List<Text> {
  tab.texts(css(selector)).map(text => text.replace(" ", ""))
}

pub fn headline(tab: BrowserTab) -> Text { tab.texts(css(".headline")).join("") }

pub fn add_example(tab: BrowserTab, title: Str) {
  tab.click("Notebook")
  tab.click("Add an example")
  tab.click("Add {title}")
}
