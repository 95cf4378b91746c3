// Leaving out a whole author, on the page. The figures were worked out by hand.
import test_tabs { BrowserTab, css }
import ./helpers {
  authors_listed, bar_field, copied_cells, filter_by, headings, open_five_works, senses_shown,
  set_authors, toggle_texts, without_ames, without_dawn,
}

with test_tabs

fn arithmetic(tab: BrowserTab) -> List<Text> {
  tab.texts(css("dialog td")).chunks(4).map(cells => cells.join(" "))
}

test "an author's works are left out together, until she chooses Text" {
  set_time_limit(2m)
  tab = open_five_works()
  expect headings(tab) == [without_ames]
  expect tab.attribute(css(".strip"), "aria-label") == "Hits in each author: 6, 1, 1"
  expect tab.attribute(css(".strip .biggest"), "data-tip") == "Ames: 6 in 25 words"
  tab.click(css(".verdict"))
  expect arithmetic(tab)[..4]
    == ["Ames 6 25 240.00", "Dawn 3 10 300.00", "Dusk 3 10 300.00", "Noon 0 5 0.00"]
  tab.click("Close")
  counts = "8 occurrences in 50 words, from 5 texts."
  expect tab.texts(css(".summary")) == ["{counts} 1 text has no author."]
  tab.click("Leave out text")
  expect headings(tab) == [without_dawn] and tab.texts(css(".summary")) == [counts]
  tab.reload()
  expect headings(tab) == [without_dawn]
  tab.click("Leave out author")
  expect headings(tab) == [without_ames]
}

test "only ticked texts count for an author, and the first of them spells the name" {
  set_time_limit(2m)
  tab = open_five_works()
  toggle_texts(tab, ["Noon"])
  expect headings(tab) == ["8, in 3 of 3 authors, 177.78, 80.00 without Ames, Mostly one author"]
  toggle_texts(tab, ["Noon", "Dawn"])
  expect headings(tab) == ["5, in 3 of 3 authors, 125.00, 80.00 without AMES, Leans on one author"]
  expect tab.is_visible("Leave out author") and tab.is_visible("Filter by Author")
  toggle_texts(tab, ["Dusk", "Noon", "Tide"])
  expect headings(tab) == ["1, in 1 of 1 text, 100.00, — without Ballad, No other text"]
  expect not tab.is_visible("Leave out author") and not tab.is_visible("Filter by Author")
  tab.click("Copy out")
  tab.click("Copy 1 visible row")
  expect copied_cells(tab)[0] == "Text|Word number|Before|Word|After|Sense|Note"
}

test "in a tie the author with fewer words is left out, and then the earlier" {
  set_time_limit(2m)
  tab = open_five_works()
  set_authors(tab, [("Dusk", "Cole")])
  expect headings(tab) == ["8, in 4 of 4 authors, 160.00, 125.00 without Cole, No author dominates"]
  set_authors(tab, [("Dawn", ""), ("Dusk", "")])
  expect headings(tab)
    == ["8, in 4 of 5 authors, 160.00, 125.00 without Dawn (no author), No author dominates"]
  expect tab.has_text(css(".summary"), "texts. 3 texts have no author.")
}

test "a title isn't an author, and one author alone has no second rate" {
  set_time_limit(2m)
  tab = open_five_works()
  tab.click("Your texts")
  tab.type("Title of Ballad", "Ames")
  tab.click("Close")
  expect headings(tab) == [without_ames]
  tab.click(css(".verdict"))
  expect tab.texts(css("dialog td:first-child"))
    == ["Ames", "Dawn", "Dusk", "Noon", "Bell", "Tide", "Ames (no author)"]
  tab.click("Close")
  set_authors(tab, [("Ames", "Ames"), ("Tide", "Ames")])
  expect headings(tab) == ["8, in 1 of 1 author, 160.00, — without Ames, No other author"]
  expect tab.has_text(css(".summary"), "Every text has an author.")
  tab.click("Leave out text")
  expect headings(tab) == [without_dawn]
}

test "the arithmetic has each author, and under them each of their texts" {
  set_time_limit(2m)
  tab = open_five_works()
  set_authors(tab, [("Tide", "Ames"), ("Dusk", "Bell")])
  tab.type("Sense for word 1 of Dawn", "sun")
  tab.press("enter")
  filter_by(tab, "Text", "Tide")
  tab.click(css(".verdict"))
  expect arithmetic(tab) == [
    "Ames 3 30 100.00",
    "Dawn 2 10 200.00",
    "Noon 0 5 0.00",
    "Tide 1 15 66.67",
    "Bell 3 10 300.00",
    "Dusk 3 10 300.00",
    "Ballad (no author) 1 10 100.00",
  ]

  expect tab.texts(css(".finding"))
    == ["Bell has 3 of the 7 hits. No author has more than half of them."]
  expect tab.texts(css(".sum")) == ["7 hits in 50 words", "4 hits in 40 words"]
  for button in ["Close", "Leave out text", css(".verdict")] { tab.click(button) }
  expect arithmetic(tab)[..3] == ["Dusk 3 10 300.00", "Dawn 2 10 200.00", "Tide 1 15 66.67"]
}

test "an author's rows are filtered for and labeled, and a new author leaves labels and Undo" {
  set_time_limit(2m)
  tab = open_five_works()
  filter_by(tab, "Author", "Ames")
  expect headings(tab) == ["6 of {without_ames}"]
  tab.type(bar_field, "sun")
  tab.click("Label 6 visible rows")
  tab.click("Show all")
  expect headings(tab) == [
    "6, in 1 of 3 authors, 120.00, 0.00 without Ames, Mostly one author",
    "2, in 2 of 3 authors, 40.00, 25.00 without Ballad (no author), Too few to judge",
  ]

  expect tab.texts(css(".summary button")) == ["sun"]
  set_authors(tab, [("Dusk", "Bell")])
  expect headings(tab)[0] == "6, in 2 of 3 authors, 120.00, 85.71 without Ames, No author dominates"
  expect senses_shown(tab) == List<Text>.filled(6, "sun") + ["", ""]
  expect tab.texts(css(".source"))[..6] == ["Dawn", "Dawn", "Dawn", "Dusk", "Dusk", "Dusk"]
  expect tab.texts(css(".summary button")) == []
  tab.click("Undo")
  expect senses_shown(tab) == List<Text>.filled(8, "") and tab.is_disabled("Undo")
  expect authors_listed(tab)[1] == "Bell"
}

test "she can filter for no author, or any name, and each change of author clears the filters" {
  set_time_limit(2m)
  tab = open_five_works()
  set_authors(tab, [("Tide", "Bell, J: #1 100%")])
  tab.click("Leave out text")
  filter_by(tab, "Author", "No author")
  expect tab.texts(css(".source")) == ["Ballad"]
  filter_by(tab, "Author", "Bell, J: #1 100%")
  expect tab.texts(css(".source")) == ["Tide", "Ballad"]
  toggle_texts(tab, ["Noon"])
  for change in [("Dusk", "ames"), ("Noon", "Cole"), ("Ballad", "Cole"), ("Ballad", "")] {
    filter_by(tab, "Author", "Ames")
    expect tab.is_visible("Label 6 visible rows")
    set_authors(tab, [change])
    expect tab.is_visible("Label 8 visible rows") and tab.is_disabled("Show all")
  }
}

test "switching the choice keeps the rows, filters, ticks and folds" {
  set_time_limit(2m)
  tab = open_five_works()
  tab.click("Group by word before")
  filter_by(tab, "Author", "Ames")
  tab.click("Rows of the")
  tab.click("Select word 3 of Dawn")
  for unit in [Unit.text, Unit.author] {
    tab.click("Leave out {unit.noun}")
    expect tab.texts(css(".name")) == ["the", "by", "fails", "on", "Start of a text"]
    expect tab.texts(css(".source")) == ["Dusk", "Dusk", "Dawn", "Dawn"]
    expect tab.is_visible("Label 1 ticked row") and tab.is_checked("Select word 3 of Dawn")
  }
}

test "the choice and the filters fit a desk in one line, and a phone" {
  set_time_limit(2m)
  tab = open_five_works()
  filter_by(tab, "Author", "Ames")
  for width in [1280, 900, 600, 390, 320] {
    tab.resize(width, 800)
    (box, last) = (tab.bounding_box("Filter rows"), tab.bounding_box("Show all"))
    expect box.width > 75.0 and last.x + last.width <= F64(width)
    expect width < 1280 or (last.y - tab.bounding_box("Group by sense").y).abs() < 5.0
  }
}
