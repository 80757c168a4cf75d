// Steps and questions that several of the page's tests share.
import test_tabs { BrowserTab, css }

pub fn enter(tab: BrowserTab, field: Str, text: Str) {
  tab.type(field, text)
  tab.press("enter")
}

// Returns the values that the table shows in a row, which counts from 1.
pub fn row_values(tab: BrowserTab, number: Int) -> List<Text> {
  tab.texts(css(".readings tbody tr:nth-child({number}) .amount"))
}
