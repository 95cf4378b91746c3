import csv
import random { Rng }
import test_tabs { BrowserTab, css }
import ./corpus { Corpus, Indexed, Source }
import ./rows { Row }
import ./search

// `name` is both its id and its title.
pub fn text_of(body: Str, name: Str = "Emma") -> Frozen<Indexed> {
  corpus.index(Source { id: name, title: name, body })
}

pub fn texts_of(bodies: [Str]) -> Corpus { bodies.map(body => text_of(body, name: body)) }

// The rows that a search for "light" finds in these texts.
pub fn rows_in(bodies: [Str]) -> List<Row> { rows.find(texts_of(bodies), search.parse("light")) }

pub fn one_of<T: Copy>(edit rng: Rng, choices: [T]) -> T { choices[rng.below(choices.size)] }

pub fn find_word(tab: BrowserTab, typed: Str) {
  tab.type("Word to find", typed)
  tab.click("Find")
}

pub fn keywords(tab: BrowserTab) -> List<Text> { tab.texts(css(".keyword")) }

pub fn filter_by(tab: BrowserTab, column: Str, choice: Str) {
  // The button's name goes on with a count once something is chosen.
  tab.click(css("button[aria-label^='Filter by {column}']"))
  tab.click(choice)
  tab.press("escape")
}

// Opens the page on the five uses of "candle", in text order and with no labels.
pub fn open_candles() -> BrowserTab {
  tab = test_tabs.open_tab("/")
  find_word(tab, "candle")
  tab.click("Group by nothing")
  tab
}

pub const bar_field = "Sense for many rows"

// A row's fields, by its word's number in its text. Dawn is the first of `three_works`.
pub fn sense_at(word: Int, title: Str = "Dawn") -> Text { "Sense for word {word} of {title}" }

pub fn note_at(word: Int, title: Str = "Dawn") -> Text { "Note for word {word} of {title}" }

// The same by the row's number, which counts from 1 as they're drawn.
pub fn sense_in(row: Int) -> Text { css("tr:nth-child({row} of .occurrence) .sense") }

pub fn note_in(row: Int) -> Text { css("tr:nth-child({row} of .occurrence) .note") }

pub fn senses_shown(tab: BrowserTab) -> List<Text> {
  List.filled_by(keywords(tab).size, i => tab.value(sense_in(i + 1)))
}

pub fn enter(tab: BrowserTab, field: Str, text: Str) {
  tab.type(field, text)
  tab.press("enter")
}

pub fn give_senses(tab: BrowserTab, senses: [Str]) {
  for i, sense in senses { tab.type(sense_in(i + 1), sense) }
  tab.press("enter")
}

// Pastes in texts, each as its title, its author and its words.
pub fn add_works(tab: BrowserTab, works: [(Str, Str, Str)]) {
  tab.click("Your texts")
  for (title, author, body) in works {
    tab.type("Title", title)
    if not author.is_empty() { tab.type("Author", author) }
    tab.type("Its words", body)
    tab.click("Add text")
  }

  tab.click("Close")
}

// The same with no authors.
pub fn add_texts(tab: BrowserTab, texts: [(Str, Str)]) {
  add_works(tab, texts.map(((title, body)) => (title, "", body)))
}

// A real press takes a moment, in which the page is drawn again.
pub fn press_slowly(tab: BrowserTab, target: Str) {
  tab.point_at(target, 8.0, 8.0)
  tab.pointer_down()
  test_tabs.wait(100ms)
  tab.pointer_up()
}

// Each has a title, an author and words. They have 10, 10, 5, 15 and 10 words, and "light" occurs
// 3, 3, 0, 1 and 1 times.
pub const five_works: [(Str, Str, Str)] = [
  ("Dawn", "Ames", "Light on light, and the light of a new day."),
  ("Dusk", " AMES ", "The light fails, light by light, and we go home."),
  ("Noon", "Ames", "No shade is left here."),
  ("Tide", "Bell", "A light boat came in on the tide, and the men drew it up again."),
  ("Ballad", "", "She set a light in the window for her love."),
]

// Their one heading, by author and by text.
pub const without_ames = "8, in 3 of 3 authors, 160.00, 80.00 without Ames, Leans on one author"
pub const without_dawn = "8, in 4 of 5 texts, 160.00, 125.00 without Dawn, No text dominates"

pub fn open_five_works() -> BrowserTab { open_works(five_works) }

pub fn open_works(works: [(Str, Str, Str)]) -> BrowserTab {
  tab = test_tabs.open_tab("/")
  add_works(tab, works)
  tab
}

// Each pair is a title and its new author.
pub fn set_authors(tab: BrowserTab, changes: [(Str, Str)]) {
  tab.click("Your texts")
  for (title, author) in changes { enter(tab, "Author of {title}", author) }

  tab.click("Close")
}

// Each heading's count, spread, two rates and verdict.
pub fn headings(tab: BrowserTab) -> List<Text> {
  cells = tab.texts(css(".heading .count, .spread small, .whole b, .without, .verdict"))
  cells.chunks(5).map(heading => heading.join(", "))
}

pub fn toggle_texts(tab: BrowserTab, titles: [Str]) {
  tab.click("Your texts")
  for title in titles { tab.click("Include {title}") }
  tab.click("Close")
}

// Reads the clipboard as a spreadsheet would, and puts a bar between the cells.
pub fn copied_cells(tab: BrowserTab) -> List<Text> {
  csv.rows(tab.copied() else "", '\t').map(cells => cells.join("|"))
}

pub fn authors_listed(tab: BrowserTab) -> List<Text> {
  tab.click("Your texts")
  listed = List.filled_by(tab.count(css(".text-author")), at => {
    tab.value(css("li:nth-child({at + 1}) .text-author"))
  })

  tab.click("Close")
  listed
}

// They have 23, 10 and 15 words, and "light" occurs 5, 3 and 1 times.
pub const three_works: [(Str, Str, Str)] = [
  (
    "Dawn",
    "Ames",
    "Scanned in poor light by a volunteer. Morning light fell on the light boat, and light winds "
      + "rose. Copy this light edition freely.",
  ),
  ("Dusk", "Ames", "The light fails, light by light, and we go home."),
  ("Tide", "Bell", "A light boat came in on the tide, and the men drew it up again."),
]

// The word has to occur just once.
pub fn open_passage(tab: BrowserTab, word: Str) {
  find_word(tab, word)
  tab.click(css(".keyword"))
}

pub fn agree_to_cut(tab: BrowserTab) {
  tab.click(css("[role=alertdialog] button", showing: "Cut "))
}

// `verb` is "Start" or "End".
pub fn trim(tab: BrowserTab, verb: Str, word: Str) {
  open_passage(tab, word)
  tab.click("{verb} the text here")
  agree_to_cut(tab)
}

// Searches for "light", and returns its hits and the collection's words, as the page writes them.
pub fn count_light(tab: BrowserTab) -> Text {
  find_word(tab, "light")
  tab.texts(css(".summary"))[0].cut_text(", from").0
}
