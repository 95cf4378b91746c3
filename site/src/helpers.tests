import test_tabs { BrowserTab, css }

pub fn look_up(tab: BrowserTab, typed: Str) {
  tab.type("Word to find", typed)
  tab.click("Find")
}

pub fn keywords(tab: BrowserTab) -> List<Text> { tab.texts(css(".keyword")) }
