// Editing a title or an author in the list of texts.
import test_tabs { BrowserTab, css, open_tab }
import ../helpers { add_texts, authors_listed, headings, open_works, set_authors, three_works }

with test_tabs

test "as with a title, Close keeps an author that's being typed, and Escape takes it back" {
  set_time_limit(2m)
  tab = open_tab("/")
  add_texts(tab, [("Dawn", "light")])
  tab.click("Your texts")
  tab.type("Author of Dawn", "Ames")
  is_closed = each(true, false)
  if is_closed { tab.click("Close") } else { tab.press("escape") }
  expect authors_listed(tab) == [if is_closed { "Ames" } else { "" }]
}

test "a blank title is taken back, and a blank author is none" {
  set_time_limit(2m)
  tab = open_works(three_works)
  tab.click("Your texts")
  for (field, expected) in [("Title of Dawn", "Dawn"), ("Author of Dawn", "")] {
    tab.type(field, "  ")
    tab.press("enter")
    expect tab.value(field) == expected
  }

  tab.reload()
  expect tab.texts(css(".whole b, .without")) == ["187.50", "160.00 without Dawn (no author)"]
}

fn pick_author(tab: BrowserTab, title: Str, name: Str) {
  tab.type("Author of {title}", name.first_bytes(1))
  tab.click(css("[role=option]", text: name))
}

test "Escape takes back what's typed after a pick, and leaves the pick" {
  set_time_limit(2m)
  tab = open_works(three_works)
  tab.click("Your texts")
  pick_author(tab, "Dusk", "Bell")
  tab.press("x")
  expect tab.value("Author of Dusk") == "Bellx"
  tab.press("escape")
  expect tab.count(css("dialog[open]")) == 0
  expect headings(tab) == ["9, in 2 of 2 authors, 187.50, 160.00 without Ames, Leans on one author"]
  expect authors_listed(tab) == ["Ames", "Bell", "Bell"]
}

test "an author that's typed back over a mistaken pick is the one that's counted" {
  set_time_limit(2m)
  tab = open_works(three_works)
  tab.click("Your texts")
  pick_author(tab, "Dusk", "Bell")
  tab.type("Author of Dusk", "Ames")
  for key in ["enter", "tab"] { tab.press(key) }
  tab.click("Close")
  for _ in 0..2 {
    expect headings(tab) == ["9, in 2 of 2 authors, 187.50, 66.67 without Ames, Mostly one author"]
    expect authors_listed(tab) == ["Ames", "Ames", "Bell"]
    tab.reload()
  }
}

test "an author that's picked in an empty field, and deleted again, isn't kept" {
  set_time_limit(2m)
  tab = open_works(three_works)
  set_authors(tab, [("Dusk", "")])
  tab.click("Your texts")
  pick_author(tab, "Dusk", "Bell")
  tab.type("Author of Dusk", "")
  tab.press("tab")
  tab.click("Close")
  for _ in 0..2 {
    expect tab.texts(css(".spread small")) == ["in 3 of 3 authors"]
    expect tab.has_text(css(".summary"), "texts. 1 text has no author.")
    tab.reload()
  }
}

// With no rows a test doesn't need Chromium, and so has time for many steps.
fn open_list_twice() -> (BrowserTab, BrowserTab) {
  (first, second) = (test_tabs.open_blank_tab(), test_tabs.open_blank_tab())
  first.store(:local, "search", `"zebra"`)
  first.visit("/")
  first.store_file("texts/a", `{"title":"Dusk","body":"a","order":1}`.bytes)
  first.store_file("texts/b", `{"title":"Tide","body":"b","order":2,"author":"Bell"}`.bytes)
  for tab in [second, first] {
    tab.visit("/")
    tab.click("Your texts")
  }

  (first, second)
}

// What can happen between her first key in a field and her last.
type Meanwhile = nothing | enter | pick | other_tab

test "whatever an author or a title shows on Enter, or once it's left, is what's saved" {
  set_time_limit(2m)
  (kind, ending) = (each("author", "title"), each("enter", "tab"))
  field = css("li:first-child .text-{kind}")
  names = ["Ames", if kind == "author" { "" } else { "Cole" }]
  (tab, other) = open_list_twice()
  for meanwhile in Meanwhile.all {
    // So each name follows itself, and follows the other.
    for name in [names[0], names[0], names[1], names[1]] {
      tab.type(field, "B")
      match meanwhile {
        :nothing => {}
        :enter => tab.press("enter")
        :pick => for key in ["down", "enter"] { tab.press(key) }
        :other_tab => {
          other.type(field, "Bell")
          other.press("enter")
        }
      }

      if kind == "author" and meanwhile == :pick { expect other.value(field) == "Bell" }
      tab.type(field, name)
      tab.press(ending)
      expect [tab.value(field), other.value(field)] == [name, name]
    }
  }
}

// If the letter were saved first, that name would no longer be on offer.
test "Enter picks the active suggestion, even a name that only this text has" {
  (tab, other) = open_list_twice()
  tab.type("Author of Dusk", "Abe")
  tab.press("tab")
  tab.type("Author of Dusk", "b")
  for key in ["down", "enter"] { tab.press(key) }
  expect [tab, other].map(it => it.value("Author of Dusk")) == ["Abe", "Abe"]
}
