import test_tabs { css, open_tab }
import ./helpers {
  add_texts, bar_field, copied_cells, enter, find_word, headings, keywords, open_works, sense_at,
}

with test_tabs

test "the example in README.md runs as it's shown" {
  set_time_limit(2m)
  tab = open_works([
    ("Dawn", "Ames", "Light on light, and the light of a new day."),
    ("Dusk", "Ames", "The light fails, light by light, and we go home."),
    ("Tide", "Bell", "A light boat came in on the tide, and the men drew it up again."),
  ])

  tab.type(bar_field, "glow")
  tab.click("Label 7 visible rows")
  enter(tab, sense_at(2, title: "Tide"), "weight")
  expect headings(tab)[0] == "6, in 1 of 2 authors, 171.43, 0.00 without Ames, Mostly one author"
  tab.click("Mostly one author")
  expect tab.texts(css(".sum")) == ["6 hits in 35 words", "0 hits in 15 words"]
  for button in ["Close", "Leave out text", "Copy out", "Copy 2 headings, with rates"] {
    tab.click(button)
  }

  expect headings(tab)[0] == "6, in 2 of 3 texts, 171.43, 120.00 without Dawn, No text dominates"
  expect copied_cells(tab) == [
    "Group|Hits|Words|Per 1,000|Text left out|Hits without it|Words without it|"
      + "Per 1,000 without it|Verdict|Hits in Dawn|Hits in Dusk|Hits in Tide",
    "glow|6|35|171.43|Dawn|3|25|120.00|No text dominates|3|3|0",
    "weight|1|35|28.57|Tide|0|20|0.00|Too few to judge|0|0|1",
  ]
}

test "a search gives a row for each occurrence, with its text and its context" {
  tab = open_tab("/")
  find_word(tab, "Eels, terrier")
  expect keywords(tab) == ["eels", "eels", "eels", "terrier"]
  expect tab.texts(css(".source")).last() == "The Wexcombe Courier"
  expect tab.texts(css(".line .before")).last()
    == "between the church and the Three Tuns, a light brown"
  expect tab.texts(css(".line .after")).last()
    == ", answering to nothing. He was last seen by the light"
}

test "a search that finds nothing says why" {
  tab = open_tab("/")
  find_word(tab, "zebra")
  expect tab.is_visible("No “zebra” here") and tab.has_text(css(".notice"), "the 2,362 words")
  find_word(tab, "inward light")
  expect tab.is_visible("“inward light” isn’t one word")
  find_word(tab, " ")
  expect tab.is_visible("Type a word above") and keywords(tab) == []
}

test "pressing the word opens its passage" {
  tab = open_tab("/")
  find_word(tab, "terrier")
  tab.click(css(".keyword"))
  expect tab.texts(css("dialog h2")) == ["The Wexcombe Courier"]
  expect tab.texts(css(".passage mark")) == ["terrier"]
  expect tab.has_text(css(".passage"), "The finder will be rewarded, and warned.")
  tab.press("escape")
  expect tab.count(css(".passage")) == 0
}

test "a passage of short lines opens with its word in sight" {
  tab = open_tab("/")
  verses = "a b c\n\n".repeat(30)
  tab.add_file("Ode.txt", "text/plain", "{verses}light\n{verses}".bytes)
  tab.click("Your texts")
  tab.drop_files(css(".drop-zone"), ["Ode.txt"])
  tab.click("Close")
  tab.click(css(".keyword"))
  expect tab.bounding_box(css(".passage mark")).overlaps(tab.bounding_box(css("dialog[open]")))
}

test "the page explains how words are split, and splits a sentence on request" {
  tab = open_tab("/")
  tab.click("How it counts")
  tab.type("Try a sentence", "Don’t half-close")
  expect tab.texts(css("dialog li")) == ["don't", "half", "close"]
  expect tab.has_text(css("dialog[open]"), "With Author, an author’s ticked texts count as one")
  expect tab.has_text(css("dialog[open]"), "as if the text had only ever had what’s left")
}

test "the word runs down the middle of the page, on a desk and on a phone" {
  tab = open_tab("/")
  find_word(tab, "candle*")
  for width in [1280, 900, 390] {
    tab.resize(width, 800)
    expect not tab.overflows_horizontally(css("html"))
      and not tab.overflows_horizontally(css("#lines"))
    boxes = tab.bounding_boxes(css(".keyword"))
    expect boxes.size == 6
    expect boxes.all(box => (box.x + box.width / 2.0 - F64(width) / 2.0).abs() < 10.0)
  }
}

test "the masthead's buttons are in one line, and Back up and Restore always have their words" {
  tab = open_tab("/")
  for width in [1600, 1280, 1120, 900, 672, 390, 320] {
    tab.resize(width, 800)
    boxes = ["Your texts", "How it counts", "Copy out", "Back up", "Restore"].map(name => {
      tab.bounding_box(name)
    })

    expect boxes.all(box => (box.y - boxes[0].y).abs() < 1.0 and box.x >= 0.0)
    expect boxes[4].x + boxes[4].width <= F64(width)

    // A button with only an icon is about as wide as it's high.
    expect boxes[3..].all(box => box.width > 2.0 * box.height)
  }
}

test "each line and passage runs the way of most of its letters, with its word in the middle" {
  tab = open_tab("/")
  add_texts(tab, [
    ("Hebrew", "ויאמר אלהים יהי אור ויהי ערב"),
    ("Arabic", "Q 24 الله نور السماوات والأرض"),
    ("English", "and there was light upon the waters"),
    ("Gloss", "אור means light in the first chapter"),
  ])

  // The gloss has two rows: one for its Hebrew word, and one whose line starts with that word.
  find_word(tab, "אור, نور, light")
  directions = ["rtl", "rtl", "ltr", "ltr", "ltr"]
  for width in [390, 1280] {
    tab.resize(width, 800)
    (before, boxes) = (tab.bounding_boxes(css(".before")), tab.bounding_boxes(css(".keyword")))
    after = tab.bounding_boxes(css(".after"))
    for row, direction in directions {
      expect (boxes[row].x + boxes[row].width / 2.0 - F64(width) / 2.0).abs() < 10.0
      expect (before[row].x > boxes[row].x) == (direction == "rtl")
      expect (before[row].x < after[row].x) == (direction == "ltr")
    }
  }

  for row, direction in directions {
    tab.click(css("tr:nth-child({row + 1} of .occurrence) .keyword"))
    expect tab.count(css(".passage:dir({direction})")) == 1
    tab.click("Close")
  }
}

test "the page survives random use" {
  set_time_limit(120s)
  open_tab("/").run_random_steps(60)
}
