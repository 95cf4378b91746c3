import csv
import random
import test_tabs { css, open_tab }
import ./helpers { filter_by, find_word, keywords }

with test_tabs

test "a neighbor sorts up, then down, and then not at all" {
  tab = open_tab("/")
  find_word(tab, "candle")
  tab.click("Sort by the word before")
  expect tab.texts(css("mark")) == ["a", "a", "one", "the", "your"]

  // "of a candle" comes before "put a candle", though its text is later.
  expect tab.texts(css(".source"))[..2] == ["The Frugal Kitchen", "A Marsh Journal"]
  tab.click("Sort by the word before")
  expect tab.texts(css("mark")) == ["your", "the", "one", "a", "a"]
  tab.click("Sort by the word before")
  expect tab.texts(css("mark")) == []
  expect tab.texts(css(".source"))[..2] == ["A Marsh Journal", "A Marsh Journal"]
}

test "rows sort by words further out, and one at the end of its text goes last" {
  tab = open_tab("/")
  find_word(tab, "candle")
  tab.click("Sort by the second word after")
  expect tab.texts(css("mark")) == ["but", "fresh", "the", "youngest"]
  expect tab.texts(css(".line .after")).last() == "."
  tab.click("Sort by the third word before")
  expect tab.texts(css("mark")) == ["crusts", "had", "light", "light", "will"]
}

test "filters by word, sense and text work together, and a new search clears them" {
  tab = open_tab("/")
  filter_by(tab, "Sense", "pale")
  expect keywords(tab).size == 7
  tab.type("Filter rows", "BROWN")
  expect keywords(tab).size == 3
  filter_by(tab, "Text", "The Frugal Kitchen")
  expect tab.texts(css(".source")) == ["The Frugal Kitchen"]
  find_word(tab, "candle")
  expect keywords(tab).size == 5 and tab.value("Filter rows") == ""
}

test "the rows that have no sense can be filtered for" {
  tab = open_tab("/")
  filter_by(tab, "Sense", "No sense yet")
  expect keywords(tab).size == 19
}

test "drawn rows sort by each neighbor, then by the others on its side, and then as written" {
  set_time_limit(2m)
  var rng = random.new(1)
  spellings: List<Text> = ["ash", "Ash", "birch", "BIRCH", "cedar"]
  written: List<Text> =
    List.filled_by(123, at => if at % 4 == 3 { "light" } else { spellings[rng.below(5)] })
  tab = open_tab("/")
  tab.add_file("Wood.txt", "text/plain", written.join(" ").bytes)
  tab.click("Your texts")
  tab.drop_files(css(".drop-zone"), ["Wood.txt"])
  tab.click("Close")
  sorts: List<(Text, List<Int>)> = [
    ("third word before", [-3, -1, -2]),
    ("second word before", [-2, -1, -3]),
    ("word before", [-1, -2, -3]),
    ("word itself", [1, 2, 3]),
    ("word after", [1, 2, 3]),
    ("second word after", [2, 1, 3]),
    ("third word after", [3, 1, 2]),
  ]
  for (name, offsets) in sorts {
    tab.click("Sort by the {name}")
    tab.click("Copy out")
    tab.click("Copy 30 visible rows")
    expected = List
      .filled_by(30, row => 4 * row + 3)
      .sorted_by(at => offsets.map(offset => written[at + offset].lower_ascii()))
    expect csv.rows(tab.copied() else "", '\t')[1..].map(cells => cells[1])
      == expected.map(at => "{at + 1}")
  }
}
