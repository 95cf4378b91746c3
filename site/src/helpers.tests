import test_tabs { BrowserTab, css }
import ./corpus { Source }
import ./rows { Row }
import ./search

// The rows that a search for "light" finds in these texts.
pub fn rows_in(bodies: [Str]) -> List<Row> {
  texts = bodies.map(body => corpus.index(Source { id: body, title: "", body }))
  search.find(texts, search.parse("light")).map(hit => rows.of_hit(texts, hit))
}

pub fn find_word(tab: BrowserTab, typed: Str) {
  tab.type("Word to find", typed)
  tab.click("Find")
}

pub fn keywords(tab: BrowserTab) -> List<Text> { tab.texts(css(".keyword")) }

pub fn filter_by(tab: BrowserTab, column: Str, choice: Str) {
  tab.click("Filter by {column}")
  tab.click(choice)
  tab.press("escape")
}
