import test_tabs { css, open_tab }
import ./helpers { keywords, look_up }

with test_tabs

test "a search gives a row for each occurrence, with its text and its context" {
  tab = open_tab("/")
  look_up(tab, "Eels, terrier")
  expect keywords(tab) == ["eels", "eels", "eels", "terrier"]
  expect tab.texts(css(".source")).last() == "The Wexcombe Courier"
  expect tab.texts(css(".line .before")).last()
    == "between the church and the Three Tuns, a light brown"
  expect tab.texts(css(".line .after")).last()
    == ", answering to nothing. He was last seen by the light"
}

test "a search that finds nothing says why" {
  tab = open_tab("/")
  look_up(tab, "zebra")
  expect tab.is_visible("No “zebra” here") and tab.has_text(css(".notice"), "the 2,362 words")
  look_up(tab, "inward light")
  expect tab.is_visible("“inward light” isn’t one word")
  look_up(tab, " ")
  expect tab.is_visible("Type a word above") and keywords(tab) == []
}
