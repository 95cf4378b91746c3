import test_tabs { BrowserTab, css }

pub fn find_word(tab: BrowserTab, typed: Str) {
  tab.type("Word to find", typed)
  tab.click("Find")
}

pub fn keywords(tab: BrowserTab) -> List<Text> { tab.texts(css(".keyword")) }

pub fn filter_by(tab: BrowserTab, column: Str, choice: Str) {
  tab.click("Filter by {column}")
  tab.click(choice)
  tab.press("escape")
}
