// Reads back the parts of the page that the tests of several views look at.
import test_tabs { BrowserTab, css }

pub fn chosen_headings(tab: BrowserTab) -> List<Text> {
  tab.texts(css(".heading[aria-pressed=true]"))
}
