import test_tabs { css, open_tab }
import ./helpers { authors_listed, open_five_works, set_authors }

with test_tabs

test "an author is set, changed and cleared, and that reaches another tab and a reload" {
  set_time_limit(2m)
  first = open_five_works()
  second = open_tab("/")
  expect authors_listed(second) == ["Ames", "AMES", "Ames", "Bell", ""]
  set_authors(first, [("Ballad", "Mary  Cole"), ("Dusk", "Bell"), ("Dawn", " ")])
  first.reload()
  for tab in [first, second] {
    expect authors_listed(tab) == ["", "Bell", "Ames", "Bell", "Mary Cole"]
  }
}

test "each author is suggested once, even from an unticked text" {
  set_time_limit(2m)
  tab = open_five_works()
  tab.click("Your texts")
  tab.click("Include Tide")
  tab.type("Author of Ballad", "e")
  expect tab.texts(css("[role=option]")) == ["Ames", "Bell"]
  tab.click(css("[role=option]", text: "Bell"))
  tab.type("Author of Dawn", "b")
  for key in ["down", "enter"] { tab.press(key) }
  tab.type("Author", "am")
  for key in ["down", "enter"] { tab.press(key) }
  expect tab.value("Author") == "AMES"
  tab.reload()
  expect authors_listed(tab) == ["Bell", "AMES", "Ames", "Bell", "Bell"]
}

test "a text that was saved with no author, or a blank one, has none" {
  tab = open_tab("/")
  tab.store_file("texts/a", `{"title":"Dawn","body":"light a","order":1}`.bytes)
  tab.store_file("texts/b", `{"title":"Dusk","body":"light b","order":2,"author":" "}`.bytes)
  tab.reload()
  expect authors_listed(tab) == ["", ""]
}

test "a row's passage names its author, if it has one" {
  set_time_limit(2m)
  tab = open_five_works()
  bylines = [4, 7, 8].map(row => {
    tab.click(css("tr:nth-child({row} of .occurrence) .keyword"))
    shown = tab.texts(css("dialog h2, .byline")).join(" ")
    tab.click("Close")
    shown
  })

  expect bylines == ["Dusk by Ames", "Tide by Bell", "Ballad"]
}
