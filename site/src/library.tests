// Setting texts aside, and deleting them.
import test_tabs { css, open_tab }
import ./helpers { add_texts, filter_by, give_senses, senses_shown }

with test_tabs

test "labels stay put while texts are set aside, renamed and deleted" {
  tab = open_tab("/")
  add_texts(tab, [("Ames", "light a"), ("Bell", "light b"), ("Cole", "light c")])
  tab.click("Group by nothing")
  give_senses(tab, ["a", "b", "c"])
  tab.click("Your texts")
  tab.click("Include Bell")
  tab.type("Title of Cole", "Cowper")
  tab.click("Delete Ames")
  tab.click("Delete")
  expect tab.is_visible("1 text, 2 words")
  tab.click("Include Bell")
  tab.click("Close")
  add_texts(tab, [("Ames", "light a")])
  expect tab.texts(css(".source")) == ["Bell", "Cowper", "Ames"]
  expect senses_shown(tab) == ["b", "c", ""]
}

test "with no texts ticked, the page says what to do" {
  tab = open_tab("/")
  filter_by(tab, "Text", "Plain Discourses")
  tab.click("Your texts")
  tab.click("Untick the samples")
  tab.click("Close")
  expect tab.is_visible("No texts to search")
}

test "a filter for a text ends when that text is set aside" {
  tab = open_tab("/")
  filter_by(tab, "Text", "Plain Discourses")
  tab.click("Your texts")
  tab.click("Include Plain Discourses")
  tab.click("Close")
  expect tab.is_visible("Label 91 visible rows") and tab.is_disabled("Show all")

  // The first rate is now what the second one was.
  filter_by(tab, "Sense", "insight")
  expect tab.texts(css(".whole b")) == ["2.48"]
}

test "deleting a text ends the history, and another tab keeps the other texts' labels" {
  first = open_tab("/")
  add_texts(first, [("Ames", "light a"), ("Bell", "light b")])
  first.click("Group by nothing")
  give_senses(first, ["a", "b"])
  second = open_tab("/")
  expect first.is_enabled("Undo") and senses_shown(second) == ["a", "b"]
  first.click("Your texts")
  first.click("Delete Ames")
  first.click("Delete")
  first.click("Close")
  expect first.is_disabled("Undo")
  expect second.texts(css(".source")) == ["Bell"] and senses_shown(second) == ["b"]
}
