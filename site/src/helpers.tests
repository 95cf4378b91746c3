import test_tabs { BrowserTab, css }
import ./corpus { Source }
import ./rows { Row }
import ./search

// The rows that a search for "light" finds in these texts.
pub fn rows_in(bodies: [Str]) -> List<Row> {
  texts = bodies.map(body => corpus.index(Source { id: body, title: "", body }))
  rows.find(texts, search.parse("light"))
}

pub fn find_word(tab: BrowserTab, typed: Str) {
  tab.type("Word to find", typed)
  tab.click("Find")
}

pub fn keywords(tab: BrowserTab) -> List<Text> { tab.texts(css(".keyword")) }

pub fn filter_by(tab: BrowserTab, column: Str, choice: Str) {
  // The button's name goes on with a count once something is chosen.
  tab.click(css("button[aria-label^='Filter by {column}']"))
  tab.click(choice)
  tab.press("escape")
}

// Opens the page on the five uses of "candle", in text order and with no labels.
pub fn open_candles() -> BrowserTab {
  tab = test_tabs.open_tab("/")
  find_word(tab, "candle")
  tab.click("Group by nothing")
  tab
}

// Rows count from 1, as they're drawn.
pub fn sense_in(row: Int) -> Text { css("tr:nth-child({row} of .occurrence) .sense") }

pub fn note_in(row: Int) -> Text { css("tr:nth-child({row} of .occurrence) .note") }

pub fn senses_shown(tab: BrowserTab) -> List<Text> {
  List.filled_by(keywords(tab).size, i => tab.value(sense_in(i + 1)))
}

pub fn give_senses(tab: BrowserTab, senses: [Str]) {
  for i, sense in senses { tab.type(sense_in(i + 1), sense) }
  tab.press("enter")
}

// Adds texts, each as its title and its words.
pub fn add_texts(tab: BrowserTab, texts: [(Str, Str)]) {
  tab.click("Your texts")
  for (title, body) in texts {
    tab.type("Title or author", title)
    tab.type("Its words", body)
    tab.click("Add text")
  }

  tab.click("Close")
}

// A real press takes a moment, in which the page is drawn again.
pub fn press_slowly(tab: BrowserTab, target: Str) {
  tab.point_at(target, 8.0, 8.0)
  tab.pointer_down()
  test_tabs.wait(100ms)
  tab.pointer_up()
}
