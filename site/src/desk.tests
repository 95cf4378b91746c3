import test_tabs { css, open_tab }
import ./helpers { filter_by, keywords, find_word }

with test_tabs

test "a neighbor sorts up, then down, and then not at all" {
  tab = open_tab("/")
  find_word(tab, "candle")
  tab.click("Sort by the word before")
  expect tab.texts(css("mark")) == ["a", "a", "one", "the", "your"]

  // "of a candle" comes before "put a candle", though its text is later.
  expect tab.texts(css(".source"))[..2] == ["The Frugal Kitchen", "A Marsh Journal"]
  tab.click("Sort by the word before")
  expect tab.texts(css("mark")) == ["your", "the", "one", "a", "a"]
  tab.click("Sort by the word before")
  expect tab.texts(css("mark")) == []
  expect tab.texts(css(".source"))[..2] == ["A Marsh Journal", "A Marsh Journal"]
}

test "rows sort by words further out, and one at the end of its text goes last" {
  tab = open_tab("/")
  find_word(tab, "candle")
  tab.click("Sort by the second word after")
  expect tab.texts(css("mark")) == ["but", "fresh", "the", "youngest"]
  expect tab.texts(css(".line .after")).last() == "."
  tab.click("Sort by the third word before")
  expect tab.texts(css("mark")) == ["crusts", "had", "light", "light", "will"]
}

test "filters by word, sense and text work together, and a new search clears them" {
  tab = open_tab("/")
  filter_by(tab, "Sense", "pale")
  expect keywords(tab).size == 7
  tab.type("Filter rows", "BROWN")
  expect keywords(tab).size == 3
  filter_by(tab, "Text", "The Frugal Kitchen")
  expect tab.texts(css(".source")) == ["The Frugal Kitchen"]
  find_word(tab, "candle")
  expect keywords(tab).size == 5 and tab.value("Filter rows") == ""
}

test "the rows that have no sense can be filtered for" {
  tab = open_tab("/")
  filter_by(tab, "Sense", "No sense yet")
  expect keywords(tab).size == 19
}
