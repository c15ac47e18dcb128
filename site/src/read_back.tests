// Reads back the parts of the page that the tests of several views look at.
import test_tabs { BrowserTab, css }

pub fn chosen_headings(tab: BrowserTab) -> List<Text> {
  tab.texts(css(".heading[aria-pressed=true]"))
}

// The line that each dip's card names, whether or not the dip is attributed.
pub fn dips(tab: BrowserTab) -> List<Text> { tab.texts(css(".findings strong")) }

pub fn dip_captions(tab: BrowserTab) -> List<Text> { tab.texts(css(".findings .caption")) }

// Its headline, and then its caption.
pub fn answer_card(tab: BrowserTab) -> List<Text> {
  tab.texts(css("#answer strong, #answer .caption"))
}

// This is for the choices that the page opens with: week 4, and opening the app.
pub fn expect_answer(tab: BrowserTab, headline: Str, newer: Str, older: Str) {
  expect answer_card(tab) == [
    headline,
    "In their week 4, {newer} of newer users opened the app, against {older} of older ones.",
  ]
}
