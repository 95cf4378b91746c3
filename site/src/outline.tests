// The figures here were counted from the samples' files by another program. The texts have 285,
// 302, 346, 290, 280, 287, 300 and 272 words, which is 2,362 in all.
import test_tabs { BrowserTab, css, open_tab }
import ./helpers { add_texts, filter_by, find_word, headings, keywords, three_works }

with test_tabs

fn open_headings() -> BrowserTab {
  tab = open_tab("/")
  tab.click("Headings only")
  tab
}

test "each sense has its count, its two rates and a verdict" {
  tab = open_headings()
  expect tab.texts(css(".name"))
    == ["insight", "illumination", "slight", "weight", "beacon", "ignite", "pale", "No sense yet"]
  expect tab.texts(css(".heading .count")) == ["30", "26", "11", "10", "8", "8", "7", "19"]
  expect tab.texts(css(".whole b"))
    == ["12.70", "11.01", "4.66", "4.23", "3.39", "3.39", "2.96", "8.04"]
  expect tab.texts(css(".without b"))
    == ["2.48", "10.11", "4.31", "3.85", "0.00", "2.90", "2.41", "7.18"]
  expect tab.texts(css(".without cite"))[..3]
    == ["Plain Discourses", "A Marsh Journal", "The Wexcombe Courier"]
  expect tab.texts(css(".verdict"))[..2] == ["Mostly one text", "No text dominates"]
}

test "the strip and the gauges are drawn from the group's own hits" {
  tab = open_headings()
  filter_by(tab, "Sense", "illumination")
  for i, percent in [100, 100, 20, 60, 20, 80, 80, 60] {
    expect tab.attribute(css(".strip span:nth-child({i + 1}) i"), "style") == "height: {percent}%;"
  }

  expect tab.attribute(css(".strip .biggest"), "data-tip") == "A Marsh Journal: 5 in 285 words"
  expect tab.attribute(css(".whole .gauge i"), "style") == "width: 100%;"
  expect tab.attribute(css(".without .gauge i"), "style") == "width: 92%;"
}

test "rows can be grouped by the word on either side, or not at all" {
  tab = open_headings()
  tab.click("Group by word before")
  expect tab.texts(css(".name"))[..3] == ["the", "a", "inward"]
  expect tab.texts(css(".without b"))[..3] == ["12.90", "8.18", "0.00"]
  expect tab.texts(css(".spread small"))[..3]
    == ["in 8 of 8 texts", "in 7 of 8 texts", "in 1 of 8 texts"]
  tab.click("Group by word after")
  expect tab.texts(css(".name"))[..2] == ["of", "and"]
  expect tab.texts(css(".rates b"))[..4] == ["5.08", "3.47", "4.66", "3.38"]
  tab.click("Group by nothing")
  expect tab.texts(css(".heading .count")) == ["119"]
  expect tab.texts(css(".rates b")) == ["50.38", "45.14"]
}

test "filtering for one text doesn't make a group seem to be its habit" {
  tab = open_headings()
  filter_by(tab, "Sense", "illumination")
  filter_by(tab, "Text", "A Marsh Journal")
  expect tab.texts(css(".heading .count")) == ["5 of 26"]
  expect tab.texts(css(".rates b")) == ["11.01", "10.11"]
  expect tab.texts(css(".verdict")) == ["No text dominates"]
}

test "a group folds by itself, and a new search unfolds them all" {
  tab = open_headings()
  expect keywords(tab) == []
  tab.click("Rows of pale")
  expect keywords(tab).size == 7
  find_word(tab, "candle")
  expect keywords(tab).size == 5
}

test "the page names the groups that depend on one text, and shows the arithmetic" {
  tab = open_tab("/")
  expect tab.has_text(css(".summary"), "119 occurrences in 2,362 words, from 8 invented texts.")
  expect tab.texts(css(".summary button")) == ["insight", "beacon"]
  tab.click(css(".summary button", text: "insight"))
  expect tab.has_text(css(".finding"), "Plain Discourses has 25 of the 30 hits.")
  expect tab.texts(css(".sum")) == ["30 hits in 2,362 words", "5 hits in 2,016 words"]
  expect tab.texts(css("dialog dd b")) == ["12.70", "2.48"]
  expect tab.texts(css("dialog td"))[..4] == ["Plain Discourses", "25", "346", "72.25"]
}

test "a new grouping or a new search starts from the top" {
  tab = open_tab("/")
  tab.scroll_by(css("#lines"), 0.0, 2500.0)
  tab.click("Group by word before")
  expect tab.texts(css(".name")).first() == "the"
  tab.click("Group by nothing")
  tab.scroll_by(css("#lines"), 0.0, 2500.0)
  find_word(tab, "the")
  expect tab.texts(css(".name")) == ["Every occurrence"]
}

test "the sentence over the table names three groups, and counts the rest" {
  set_time_limit(2m)
  tab = open_tab("/")
  add_texts(tab, [
    ("List", "light ash light bay light cod light dew ".repeat(5)),
    ("Tide", three_works[2].2),
  ])

  tab.click("Group by word after")
  expect tab.texts(css(".summary"))
    == ["21 occurrences in 55 words, from 2 texts. Worth a second look: ash, bay, cod and 1 more."]
  tab.click("Headings only")
  expect tab.texts(css(".name")) == ["ash", "bay", "cod", "dew", "boat"]
  expect headings(tab)[..4]
    == List<Text>.filled(4, "5, in 1 of 2 texts, 90.91, 0.00 without List, Mostly one text")
}

test "with 61 texts, two share the last bar, and the arithmetic has each once on three pages" {
  set_time_limit(2m)
  tab = open_tab("/")
  titles = List.filled_by(61, at => "Work {at + 1}")
  names = titles.map(title => "{title}.txt")
  for at, name in names {
    body = "{"light ".repeat(if at == 60 { 2 } else { 1 })}w{at + 1}"
    tab.add_file(name, "text/plain", body.bytes)
  }

  tab.click("Your texts")
  tab.drop_files(css(".drop-zone"), names.map(name => name[..]))
  tab.click("Close")
  expect tab.texts(css(".whole b, .without")) == ["504.07", "500.00 without Work 61"]
  expect tab.count(css(".strip span")) == 60
  expect tab.attribute(css(".strip span:first-child"), "data-tip") == "Work 1: 1 in 2 words"
  expect tab.attribute(css(".strip span:last-child"), "data-tip")
    == "Work 61: 2 in 3 words, the most of 2 texts in this bar"
  tab.click(css(".verdict"))
  pages = List.filled_by(3, page => {
    if page > 0 { tab.click("Next page") }
    tab.texts(css("dialog td:first-child"))
  })

  expect pages.map(page => page.size) == [25, 25, 11] and pages[0][0] == "Work 61"
  expect pages.flat_map(page => page).sorted() == titles.sorted()
}

test "one text alone has no second rate" {
  tab = open_tab("/")
  add_texts(tab, [("Ames", "Light")])
  expect tab.texts(css(".rates b")) == ["1000.00", "—"] and tab.is_visible("No other text")
}
