// Trimming a text from its passage, on the page. The figures were worked out by hand.
import test_tabs { BrowserTab, css, open_tab }
import ./helpers {
  agree_to_cut, authors_listed, copied_cells, count_light, filter_by, find_word, give_senses,
  headings, open_passage, open_works, senses_shown, set_authors, three_works, trim,
}

with test_tabs

fn question(tab: BrowserTab) -> List<Text> { tab.texts(css("[role=alertdialog] :is(h2, p)")) }

fn trim_buttons(tab: BrowserTab) -> List<Text> { tab.texts(css(".foot button")) }

fn word_counts(tab: BrowserTab) -> List<Text> {
  tab.click("Your texts")
  counts = tab.texts(css("li:has(.text-author) .number"))
  tab.click("Close")
  counts
}

fn copied_rows(tab: BrowserTab, count: Int) -> List<Text> {
  tab.click("Copy out")
  tab.click("Copy {count.with_noun("visible row", "visible rows")}")
  copied_cells(tab)[1..]
}

test "a text is started at a word, and keeps its title, author, tick and place" {
  set_time_limit(2m)
  tab = open_works(three_works)
  expect headings(tab) == ["9, in 2 of 2 authors, 187.50, 66.67 without Ames, Mostly one author"]
  open_passage(tab, "morning")
  tab.click("Start the text here")
  expect question(tab) == [
    "Start “Dawn” at “Morning”?",
    "This cuts the 7 words before it, with any senses and notes there. Undo doesn’t bring cut "
      + "words back.",
  ]

  tab.click("Cut 7 words")
  expect tab.count(css("dialog[open]")) == 0 and tab.value("Word to find") == "morning"
  expect tab.is_focused(css(".keyword"))
  tab.click("Your texts")
  expect tab.value(css("li:first-child .text-title")) == "Dawn" and tab.is_checked("Include Dawn")
  tab.click("Close")
  expect word_counts(tab) == ["16", "10", "15"] and authors_listed(tab) == ["Ames", "Ames", "Bell"]
  expect count_light(tab) == "8 occurrences in 41 words"
  expect tab.texts(css(".rates b")) == ["195.12", "66.67"]
  expect tab.attribute(css("tr:nth-child(1 of .occurrence) .source"), "data-tip")
    == "word 2 of Dawn"
  expect tab.texts(css(".line .before"))[0] == "Morning"
  find_word(tab, "volunteer")
  expect tab.is_visible("No “volunteer” here")
}

test "a text is ended at a word, which then has no neighbor after it" {
  set_time_limit(2m)
  tab = open_works(three_works)
  open_passage(tab, "rose")
  tab.click("End the text here")
  expect question(tab)[0] == "End “Dawn” at “rose”?"
  expect question(tab)[1].starts_with("This cuts the 5 words after it,")
  agree_to_cut(tab)
  expect count_light(tab) == "8 occurrences in 43 words"
  expect tab.texts(css(".whole b")) == ["186.05"]
  expect copied_rows(tab, 8).last_where(row => row.starts_with("Dawn"))
    == "Dawn|16|a volunteer. Morning light fell on the light boat, and|light|winds rose|||Ames"
  find_word(tab, "rose")
  tab.click("Group by word after")
  expect tab.texts(css(".name")) == ["End of a text"]
}

test "both ends are trimmed, in either order" {
  set_time_limit(2m)
  tab = open_works(three_works)
  ends = [("Start", "morning"), ("End", "rose")]
  first = each(0, 1)
  for (verb, word) in [ends[first], ends[1 - first]] { trim(tab, verb, word) }
  open_passage(tab, "morning")
  expect tab.texts(css(".passage, .foot small"))
    == ["Morning light fell on the light boat, and light winds rose", "Word 1 of 11"]
  tab.click("Close")
  expect count_light(tab) == "7 occurrences in 36 words"
  expect headings(tab) == ["7, in 2 of 2 authors, 194.44, 66.67 without Ames, Mostly one author"]
  tab.click("Leave out text")
  expect headings(tab) == ["7, in 3 of 3 texts, 194.44, 153.85 without Dusk, No text dominates"]
}

test "a no changes nothing, and leaves the passage and the filters" {
  set_time_limit(2m)
  tab = open_works(three_works)
  find_word(tab, "morning")
  tab.type("Filter rows", "boat")
  tab.click(css(".keyword"))
  tab.click("Start the text here")
  if each(true, false) { tab.click("Cancel") } else { tab.press("escape") }
  expect tab.is_visible("Word 8 of 23")
  tab.click("Close")
  expect tab.value("Filter rows") == "boat"
  for _ in 0..2 {
    expect word_counts(tab) == ["23", "10", "15"]
    expect count_light(tab) == "9 occurrences in 48 words"
    tab.reload()
  }
}

test "a double click isn't a yes, even if the question's button comes up under it" {
  set_time_limit(2m)
  tab = open_works([("Dawn", "Ames", "A light boat")])
  tab.click(css(".keyword"))
  pressed = tab.bounding_box("Start the text here")
  tab.double_click("Start the text here")
  expect tab.is_visible("Start “Dawn” at “light”?")
  expect tab.bounding_box("Cut 1 word").overlaps(pressed)
  tab.click("Cancel")
  expect tab.is_visible("Word 2 of 3")
}

test "a button that would cut no word is absent, and a sample has neither" {
  set_time_limit(2m)
  tab = open_works(three_works)
  open_passage(tab, "freely")
  expect trim_buttons(tab) == ["Start the text here"]
  tab.click("Close")
  open_passage(tab, "scanned")
  expect trim_buttons(tab) == ["End the text here"]
  tab.click("End the text here")
  expect question(tab)[1].starts_with("This cuts the 22 words after it,")
  agree_to_cut(tab)
  tab.click(css(".keyword"))
  expect tab.is_visible("Word 1 of 1") and trim_buttons(tab) == []
  tab.click("Close")
  expect word_counts(tab) == ["1", "10", "15"] and count_light(tab) == "4 occurrences in 26 words"
  expect tab.texts(css(".whole b")) == ["153.85"]
  for button in ["Your texts", "Tick the samples", "Close"] { tab.click(button) }
  open_passage(tab, "terrier")
  expect tab.texts(css(".passage mark")) == ["terrier"] and trim_buttons(tab) == []
}

// The first row that has "freely" in its line is word 13 of Dawn.
test "a yes clears the filters" {
  set_time_limit(2m)
  tab = open_works(three_works)
  filter_by(tab, "Text", "Dawn")
  tab.type("Filter rows", "freely")
  tab.click(css("tr:nth-child(1 of .occurrence) .keyword"))
  tab.click("End the text here")
  agree_to_cut(tab)
  expect tab.value("Filter rows") == "" and tab.is_disabled("Show all")
  expect tab.value("Word to find") == "light" and tab.is_visible("Label 7 visible rows")
}

fn label_each_row(tab: BrowserTab) {
  tab.click("Group by nothing")
  give_senses(tab, ["a", "b", "c", "d", "e", "f"])
}

test "the words that are left keep their labels, and Undo brings back no word" {
  set_time_limit(2m)
  tab = open_works(three_works)
  label_each_row(tab)
  trim(tab, "End", "rose")
  find_word(tab, "light")

  // The note is still being typed when its passage is opened.
  tab.type("Note for word 9 of Dawn", "first")
  tab.click(css("tr:nth-child(2 of .occurrence) .keyword"))
  tab.click("Start the text here")
  agree_to_cut(tab)
  expect senses_shown(tab) == ["b", "c", "d", "f", "", "", ""]
  expect tab.value("Note for word 1 of Dawn") == "first"

  // That takes back the note, "f", the cut "e", and "d".
  for _ in 0..4 { tab.click("Undo") }
  expect senses_shown(tab) == ["b", "c", "", "", "", "", ""]
  expect count_light(tab) == "7 occurrences in 35 words"
}

test "a trim that can't be saved isn't lost in silence, and costs no label" {
  set_time_limit(2m)
  tab = open_works(three_works)
  label_each_row(tab)
  tab.set_storage_full(true)
  trim(tab, "Start", "morning")
  expect count_light(tab) == "8 occurrences in 41 words"
  tab.reload()
  expect tab.browser_messages().has("Leave site?")
  expect count_light(tab) == "9 occurrences in 48 words"
  tab.click("Group by nothing")
  expect senses_shown(tab)[..6] == ["a", "b", "c", "d", "e", "f"]
}

test "a trim that makes one text a copy of another is pointed out" {
  set_time_limit(2m)
  tab = open_works([("Emma", "", "A light step"), ("Reprint", "", "A light step. License")])
  expect tab.texts(css("main [role=alert]")) == []
  find_word(tab, "step")
  tab.click(css("tr:nth-child(2 of .occurrence) .keyword"))
  tab.click("End the text here")
  agree_to_cut(tab)
  expect tab.texts(css("main [role=alert]"))
    == ["“Reprint” repeats “Emma”, so untick one of them in “Your texts”."]
}

test "another tab's trim closes that text's passage, and no other, and clears the filters" {
  set_time_limit(2m)
  first = open_works(three_works)
  second = open_tab("/")
  second.type("Filter rows", "poor")
  second.click(css("tr:nth-child(1 of .occurrence) .keyword"))
  trim(first, "End", "tide")
  expect second.is_visible("Word 4 of 23")
  trim(first, "Start", "morning")
  expect second.count(css("dialog[open]")) == 0 and second.value("Filter rows") == ""
  expect second.has_text(css(".summary"), "8 occurrences in 34 words")
}

test "a yes cuts nothing if another tab has trimmed or deleted the text since the question" {
  set_time_limit(3m)
  first = open_works(three_works)
  second = open_tab("/")
  open_passage(second, "rose")
  second.click("End the text here")
  is_deleted = each(false, true)
  if is_deleted {
    for button in ["Your texts", "Delete Dawn", "Delete", "Close"] { first.click(button) }
  } else {
    trim(first, "End", "volunteer")
  }

  second.click("Cut 5 words")
  expect second.has_text(css(".toasts"), "“Dawn” was changed in another tab, so nothing was cut")
  left: List<Text> = if is_deleted { ["10", "15"] } else { ["7", "10", "15"] }
  for tab in [first, second] { expect word_counts(tab) == left }
}

test "a trim keeps an author that was set during its question, and outlasts a new title" {
  set_time_limit(2m)
  first = open_works(three_works)
  second = open_tab("/")
  open_passage(second, "rose")
  second.click("End the text here")
  set_authors(first, [("Dawn", "Cole")])
  agree_to_cut(second)
  first.click("Your texts")
  first.type("Title of Dawn", "Daybreak")
  first.click("Close")
  second.reload()
  expect copied_rows(second, 1)
    == ["Daybreak|18|Morning light fell on the light boat, and light winds|rose||||Cole"]
}
