import test_tabs { BrowserTab, css, open_tab }
import ./helpers {
  add_texts, authors_listed, filter_by, find_word, give_senses, headings, open_five_works,
  open_works, senses_shown, set_authors, three_works,
}
import ./samples

with test_tabs

test "pasted texts take the samples' place, and are there after a reload" {
  tab = open_tab("/")
  add_texts(tab, [("Ames", "Bank, bank and bank."), ("", "We sat on the far bank.")])
  find_word(tab, "bank")
  tab.reload()
  expect tab.texts(css(".source")) == ["Ames", "Ames", "Ames", "Text 2"]

  // That's 4 in 10 words, and 1 in 6.
  expect tab.texts(css(".rates b")) == ["400.00", "166.67"]
}

test "one text alone has no second rate" {
  tab = open_tab("/")
  add_texts(tab, [("Ames", "Light")])
  expect tab.texts(css(".rates b")) == ["1000.00", "—"] and tab.is_visible("No other text")
}

test "labels stay put while texts are set aside, renamed and deleted" {
  tab = open_tab("/")
  add_texts(tab, [("Ames", "light a"), ("Bell", "light b"), ("Cole", "light c")])
  tab.click("Group by nothing")
  give_senses(tab, ["a", "b", "c"])
  tab.click("Your texts")
  tab.click("Include Bell")
  tab.type("Title of Cole", "Cowper")
  tab.click("Delete Ames")
  tab.click("Delete")
  expect tab.is_visible("1 text, 2 words")
  tab.click("Include Bell")
  tab.click("Close")
  add_texts(tab, [("Ames", "light a")])
  expect tab.texts(css(".source")) == ["Bell", "Cowper", "Ames"]
  expect senses_shown(tab) == ["b", "c", ""]
}

test "a text with no words is refused, and stays in its form if that's closed" {
  tab = open_tab("/")
  add_texts(tab, [("Dots", "…")])
  tab.click("Your texts")
  expect tab.value("Its words") == "…" and tab.is_visible("8 texts, 2,362 words")
  tab.click("Add text")
  expect tab.is_visible("That has no words in it.")
}

test "files are added by their names, but not twice, and not if they aren't text" {
  tab = open_tab("/")
  tab.add_file("emma.txt", "text/plain", "A light step".bytes)
  tab.add_file("copy.txt", "text/plain", "A light step\n".bytes)
  tab.add_file("scan.pdf", "application/pdf", [0x25, 0xc3, 0x28])
  tab.click("Your texts")
  tab.drop_files(css(".drop-zone"), ["emma.txt", "copy.txt", "scan.pdf"])
  expect tab.is_checked("Include emma") and tab.is_visible("1 text, 3 words")
  expect tab.texts(css("form [role=alert]")) == [
    "copy.txt is already here, as “emma”.",
    "scan.pdf isn’t plain text in UTF-8. Open it, and paste its text here.",
  ]
}

test "with no texts ticked, the page says what to do" {
  tab = open_tab("/")
  filter_by(tab, "Text", "Plain Discourses")
  tab.click("Your texts")
  tab.click("Untick the samples")
  tab.click("Close")
  expect tab.is_visible("No texts to search")
}

test "a filter for a text ends when that text is set aside" {
  tab = open_tab("/")
  filter_by(tab, "Text", "Plain Discourses")
  tab.click("Your texts")
  tab.click("Include Plain Discourses")
  tab.click("Close")
  expect tab.is_visible("Label 91 visible rows") and tab.is_disabled("Show all")

  // The first rate is now what the second one was.
  filter_by(tab, "Sense", "insight")
  expect tab.texts(css(".whole b")) == ["2.48"]
}

test "a file with Windows line endings is a copy of what was pasted before a reload" {
  tab = open_tab("/")
  add_texts(tab, [("Emma", "A light step\non the stair")])
  tab.reload()
  tab.add_file("copy.txt", "text/plain", "A light step\r\non the stair\r\n".bytes)
  tab.click("Your texts")
  tab.drop_files(css(".drop-zone"), ["copy.txt"])
  expect tab.texts(css("form [role=alert]")) == ["copy.txt is already here, as “Emma”."]
  expect tab.is_visible("1 text, 6 words")
}

test "a copy that's already saved is pointed out, until it's set aside" {
  tab = open_tab("/")
  tab.store_file("texts/a", `{"title":"Emma","body":"A light\nstep","order":1}`.bytes)
  tab.store_file("texts/b", `{"title":"Copy","body":"A light\r\nstep","order":2}`.bytes)
  tab.reload()
  expect tab.texts(css("main [role=alert]"))
    == ["“Copy” repeats “Emma”, so untick one of them in “Your texts”."]
  tab.click("Your texts")
  tab.click("Include Copy")
  tab.click("Close")
  expect tab.texts(css("main [role=alert]")) == []
}

test "deleting a text ends the history, and another tab keeps the other texts' labels" {
  first = open_tab("/")
  add_texts(first, [("Ames", "light a"), ("Bell", "light b")])
  first.click("Group by nothing")
  give_senses(first, ["a", "b"])
  second = open_tab("/")
  expect first.is_enabled("Undo") and senses_shown(second) == ["a", "b"]
  first.click("Your texts")
  first.click("Delete Ames")
  first.click("Delete")
  first.click("Close")
  expect first.is_disabled("Undo")
  expect second.texts(css(".source")) == ["Bell"] and senses_shown(second) == ["b"]
}

test "a rate without Ames has no text called Ames in it" {
  tab = open_tab("/")
  add_texts(tab, [("Ames", "light a"), ("Ames", "light light b")])
  expect tab.texts(css(".source")) == ["Ames", "Ames (2)", "Ames (2)"]
  expect tab.texts(css(".without")) == ["500.00 without Ames (2)"]

  // A title stays the same whichever texts are ticked.
  tab.click("Your texts")
  tab.click("Include Ames")
  tab.click("Close")
  expect tab.texts(css(".source")) == ["Ames (2)", "Ames (2)"]
}

test "titles differ, whether they were saved alike, renamed alike or are a sample's" {
  tab = open_tab("/")
  for order, title in ["Ames", "Ames", "Ames (2)", "Plain Discourses"] {
    text = "\{\"title\":\"{title}\",\"body\":\"zest {order}\",\"order\":{order}}"
    tab.store_file("texts/{order}", text.bytes)
  }

  tab.reload()
  find_word(tab, "zest")
  expect tab.texts(css(".source")) == ["Ames", "Ames (2)", "Ames (2) (2)", "Plain Discourses (2)"]
  add_texts(tab, [("Bell", "zest b")])
  tab.click("Your texts")
  tab.type("Title of Plain Discourses (2)", "Bell")
  tab.click("Close")
  expect tab.texts(css(".source"))[3..] == ["Bell (2)", "Bell"]
}

test "a saved text that can't be read isn't left out in silence" {
  tab = open_tab("/")
  add_texts(tab, [("Ames", "light a")])
  tab.store_file("texts/b", `{"title":"Bell","bo`.bytes)
  tab.reload()
  expect tab.texts(css("main [role=alert]"))
    == ["Some of your saved texts couldn’t be read, so they aren’t counted. Try reloading."]
}

test "samples that come back after a failed save are called invented" {
  tab = open_tab("/")
  tab.set_storage_full(true)
  add_texts(tab, [("Ames", "light a")])
  tab.set_storage_full(false)
  add_texts(tab, [("Bell", "light b")])
  tab.reload()
  expect tab.has_text(css(".summary"), "from 10 texts, 8 of them invented.")
}

test "a copy with a word added is pointed out, since it vouches for its original" {
  tab = open_tab("/")
  body = "so it was a light a light a light"
  add_texts(tab, [("Ames", body), ("Reprint", "Preface {body}")])
  expect tab.texts(css(".verdict")) == ["No text dominates"]
  expect tab.texts(css("main [role=alert]")) == [
    "“Reprint” repeats 3 of the 3 lines from “Ames”. If they’re one work, untick one of them in "
      + "“Your texts”.",
  ]
}

test "a text that's there again is pointed out, in an edition, an extract or an anthology" {
  (journal, sermon) = (samples.sources[0].body, samples.sources[2].body)
  body: Text = each(
    sermon.replace("scholar", "schollar").upper_ascii(),
    sermon.first_bytes(600),
    "{journal} {sermon} {journal}",
  )

  tab = open_tab("/")
  tab.add_file("Again.txt", "text/plain", body.bytes)
  tab.click("Your texts")
  tab.drop_files(css(".drop-zone"), ["Again.txt"])
  expect tab.count(css("main [role=alert]")) == 0
  tab.click("Include Plain Discourses")
  tab.click("Close")
  for title in ["“Again”", "“Plain Discourses”"] {
    expect tab.has_text(css("main [role=alert]"), title)
  }
}

test "an author is set, changed and cleared, and that reaches another tab and a reload" {
  set_time_limit(2m)
  first = open_five_works()
  second = open_tab("/")
  expect authors_listed(second) == ["Ames", "AMES", "Ames", "Bell", ""]
  set_authors(first, [("Ballad", "Mary  Cole"), ("Dusk", "Bell"), ("Dawn", " ")])
  first.reload()
  for tab in [first, second] {
    expect authors_listed(tab) == ["", "Bell", "Ames", "Bell", "Mary Cole"]
  }
}

test "each author is suggested once, even from an unticked text" {
  set_time_limit(2m)
  tab = open_five_works()
  tab.click("Your texts")
  tab.click("Include Tide")
  tab.type("Author of Ballad", "e")
  expect tab.texts(css("[role=option]")) == ["Ames", "Bell"]
  tab.click(css("[role=option]", text: "Bell"))
  tab.type("Author of Dawn", "b")
  for key in ["down", "enter"] { tab.press(key) }
  tab.type("Author", "am")
  for key in ["down", "enter"] { tab.press(key) }
  expect tab.value("Author") == "AMES"
  tab.reload()
  expect authors_listed(tab) == ["Bell", "AMES", "Ames", "Bell", "Bell"]
}

test "as with a title, Close keeps an author that's being typed, and Escape takes it back" {
  set_time_limit(2m)
  tab = open_tab("/")
  add_texts(tab, [("Dawn", "light")])
  tab.click("Your texts")
  tab.type("Author of Dawn", "Ames")
  is_closed = each(true, false)
  if is_closed { tab.click("Close") } else { tab.press("escape") }
  expect authors_listed(tab) == [if is_closed { "Ames" } else { "" }]
}

test "a copy is refused under another author, whose name then stays in the form" {
  tab = open_tab("/")
  add_texts(tab, [("Dawn", "A light step")])
  tab.add_file("Copy.txt", "text/plain", "A light step".bytes)
  tab.click("Your texts")
  tab.type("Author", "Bell")
  tab.drop_files(css(".drop-zone"), ["Copy.txt"])
  expect tab.is_visible("Copy.txt is already here, as “Dawn”.") and tab.value("Author") == "Bell"
  tab.type("Its words", "A light step")
  tab.click("Add text")
  expect tab.is_visible("That is already here, as “Dawn”.") and tab.value("Author") == "Bell"
}

test "a text that was saved with no author, or a blank one, has none" {
  tab = open_tab("/")
  tab.store_file("texts/a", `{"title":"Dawn","body":"light a","order":1}`.bytes)
  tab.store_file("texts/b", `{"title":"Dusk","body":"light b","order":2,"author":" "}`.bytes)
  tab.reload()
  expect authors_listed(tab) == ["", ""]
}

fn pick_author(tab: BrowserTab, title: Str, name: Str) {
  tab.type("Author of {title}", name.first_bytes(1))
  tab.click(css("[role=option]", text: name))
}

test "an author that's typed back over a mistaken pick is the one that's counted" {
  set_time_limit(2m)
  tab = open_works(three_works)
  tab.click("Your texts")
  pick_author(tab, "Dusk", "Bell")
  tab.type("Author of Dusk", "Ames")
  for key in ["enter", "tab"] { tab.press(key) }
  tab.click("Close")
  for _ in 0..2 {
    expect headings(tab) == ["9, in 2 of 2 authors, 187.50, 66.67 without Ames, Mostly one author"]
    expect authors_listed(tab) == ["Ames", "Ames", "Bell"]
    tab.reload()
  }
}

test "an author that's picked in an empty field, and deleted again, isn't kept" {
  set_time_limit(2m)
  tab = open_works(three_works)
  set_authors(tab, [("Dusk", "")])
  tab.click("Your texts")
  pick_author(tab, "Dusk", "Bell")
  tab.type("Author of Dusk", "")
  tab.press("tab")
  tab.click("Close")
  for _ in 0..2 {
    expect tab.texts(css(".spread small")) == ["in 3 of 3 authors"]
    expect tab.has_text(css(".summary"), "texts. 1 text has no author.")
    tab.reload()
  }
}

// With no rows a test doesn't need Chromium, and so has time for many steps.
fn open_list_twice() -> (BrowserTab, BrowserTab) {
  (first, second) = (test_tabs.open_blank_tab(), test_tabs.open_blank_tab())
  first.store(:local, "search", `"zebra"`)
  first.visit("/")
  first.store_file("texts/a", `{"title":"Dusk","body":"a","order":1}`.bytes)
  first.store_file("texts/b", `{"title":"Tide","body":"b","order":2,"author":"Bell"}`.bytes)
  for tab in [second, first] {
    tab.visit("/")
    tab.click("Your texts")
  }

  (first, second)
}

// What can happen between her first key in a field and her last.
type Meanwhile = nothing | enter | pick | other_tab

test "whatever an author or a title shows on Enter, or once it's left, is what's saved" {
  set_time_limit(2m)
  (kind, ending) = (each("author", "title"), each("enter", "tab"))
  field = css("li:first-child .text-{kind}")
  names = ["Ames", if kind == "author" { "" } else { "Cole" }]
  (tab, other) = open_list_twice()
  for meanwhile in Meanwhile.all {
    // So each name follows itself, and follows the other.
    for name in [names[0], names[0], names[1], names[1]] {
      tab.type(field, "B")
      match meanwhile {
        :nothing => {}
        :enter => tab.press("enter")
        :pick => for key in ["down", "enter"] { tab.press(key) }
        :other_tab => {
          other.type(field, "Bell")
          other.press("enter")
        }
      }

      if kind == "author" and meanwhile == :pick { expect other.value(field) == "Bell" }
      tab.type(field, name)
      tab.press(ending)
      expect [tab.value(field), other.value(field)] == [name, name]
    }
  }
}

// If the letter were saved first, that name would no longer be on offer.
test "Enter picks the active suggestion, even a name that only this text has" {
  (tab, other) = open_list_twice()
  tab.type("Author of Dusk", "Abe")
  tab.press("tab")
  tab.type("Author of Dusk", "b")
  for key in ["down", "enter"] { tab.press(key) }
  expect [tab, other].map(it => it.value("Author of Dusk")) == ["Abe", "Abe"]
}

test "a refused file is named until she dismisses that, however long it takes" {
  tab = open_tab("/")
  tab.add_file("old.txt", "text/plain", [0x63, 0x61, 0x66, 0xe9])
  tab.add_file("new.txt", "text/plain", "A light step".bytes)
  tab.click("Your texts")
  for name in ["old.txt", "new.txt"] { tab.drop_files(css(".drop-zone"), [name]) }
  tab.click("Close")
  test_tabs.wait(2m)
  expect tab.texts(css("main [role=alert]"))
    == ["old.txt isn’t plain text in UTF-8. Open it, and paste its text here."]
  if each(false, true) {
    tab.click(css("main .refused button"))
  } else {
    tab.click("Your texts")
    tab.click(css("form .refused button"))
    expect tab.is_visible("1 text, 3 words")
  }

  expect tab.count(css(".refused")) == 0
}

test "a blank title is taken back, and a blank author is none" {
  set_time_limit(2m)
  tab = open_works(three_works)
  tab.click("Your texts")
  for (field, expected) in [("Title of Dawn", "Dawn"), ("Author of Dawn", "")] {
    tab.type(field, "  ")
    tab.press("enter")
    expect tab.value(field) == expected
  }

  tab.reload()
  expect tab.texts(css(".whole b, .without")) == ["187.50", "160.00 without Dawn (no author)"]
}

test "Escape takes back what's typed after a pick, and leaves the pick" {
  set_time_limit(2m)
  tab = open_works(three_works)
  tab.click("Your texts")
  pick_author(tab, "Dusk", "Bell")
  tab.press("x")
  expect tab.value("Author of Dusk") == "Bellx"
  tab.press("escape")
  expect tab.count(css("dialog[open]")) == 0
  expect headings(tab) == ["9, in 2 of 2 authors, 187.50, 160.00 without Ames, Leans on one author"]
  expect authors_listed(tab) == ["Ames", "Bell", "Bell"]
}
