// No two texts share a title.
import test_tabs { css, open_tab }
import ./helpers { add_texts, find_word }

with test_tabs

test "a rate without Ames has no text called Ames in it" {
  tab = open_tab("/")
  add_texts(tab, [("Ames", "light a"), ("Ames", "light light b")])
  expect tab.texts(css(".source")) == ["Ames", "Ames (2)", "Ames (2)"]
  expect tab.texts(css(".without")) == ["500.00 without Ames (2)"]

  // A title stays the same whichever texts are ticked.
  tab.click("Your texts")
  tab.click("Include Ames")
  tab.click("Close")
  expect tab.texts(css(".source")) == ["Ames (2)", "Ames (2)"]
}

test "titles differ, whether they were saved alike, renamed alike or are a sample's" {
  tab = open_tab("/")
  for order, title in ["Ames", "Ames", "Ames (2)", "Plain Discourses"] {
    text = "\{\"title\":\"{title}\",\"body\":\"zest {order}\",\"order\":{order}}"
    tab.store_file("texts/{order}", text.bytes)
  }

  tab.reload()
  find_word(tab, "zest")
  expect tab.texts(css(".source")) == ["Ames", "Ames (2)", "Ames (2) (2)", "Plain Discourses (2)"]
  add_texts(tab, [("Bell", "zest b")])
  tab.click("Your texts")
  tab.type("Title of Plain Discourses (2)", "Bell")
  tab.click("Close")
  expect tab.texts(css(".source"))[3..] == ["Bell (2)", "Bell"]
}
