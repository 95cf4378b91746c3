// The browser has one history for all of a page's fields, which only a real one shows.
import test_tabs { BrowserTab, css, role }
import ./helpers {
  bar_field, enter, filter_by, find_word, give_senses, note_at, open_candles, open_works, sense_at,
  sense_in, senses_shown, three_works,
}

with test_tabs

test "Ctrl+Z in the search box takes back its letter, and no sense" {
  set_time_limit(2m)
  tab = open_works(three_works)
  (first, second) = (sense_at(4), sense_at(13))
  enter(tab, first, "glow")
  enter(tab, second, "weight")
  tab.press_in("Word to find", "end")
  tab.press("x")
  expect tab.value("Word to find") == "lightx"
  for _ in 0..5 { tab.press("ctrl+z") }
  for _ in 0..2 {
    expect ["Word to find", first, second].map(it => tab.value(it)) == ["light", "glow", "weight"]
    tab.reload()
  }
}

test "Ctrl+Z in the filter leaves a note, which Undo and Redo still reach" {
  set_time_limit(2m)
  tab = open_works(three_works)
  enter(tab, note_at(4), "check this")
  tab.type("Filter rows", "l")
  for _ in 0..2 { tab.press("ctrl+z") }
  expect [tab.value("Filter rows"), tab.value(note_at(4))] == ["", "check this"]
  tab.click("Undo")
  expect tab.value(note_at(4)) == ""
  tab.click("Redo")
  expect tab.value(note_at(4)) == "check this"
}

// Leaves typing in `field` for the browser to undo, or to redo, and then presses those keys in
// `box`.
fn expect_keys_stay_in(tab: BrowserTab, box: Str, field: Str) {
  for keys in [["ctrl+z", "ctrl+z"], ["ctrl+shift+z", "ctrl+y"]] {
    tab.type(field, if tab.value(field) == "li" { "l" } else { "li" })
    if keys[0] != "ctrl+z" { tab.press("ctrl+z") }
    tab.focus(box)
    before = tab.value(field)
    for key in keys {
      tab.press(key)
      expect tab.value(field) == before and tab.is_focused(box)
    }
  }
}

test "the undo and redo keys in a box change no other field, whichever was typed in last" {
  set_time_limit(2m)
  tab = open_works(three_works[2..])
  boxes = ["Word to find", "Filter rows"]
  labels = [sense_at(2, title: "Tide"), note_at(2, title: "Tide"), bar_field]
  for box in boxes {
    for field in labels + boxes.filter(it => it != box) { expect_keys_stay_in(tab, box, field) }
  }
}

test "nor do they in the dialog of texts" {
  set_time_limit(2m)
  tab = open_works(three_works[2..])
  tab.click("Your texts")
  for box in ["Title", "Its words", "Title of Tide"] {
    expect_keys_stay_in(tab, box, "Author of Tide")
  }
}

test "a box and a row still undo and redo their own typing" {
  set_time_limit(2m)
  tab = open_works(three_works[2..])
  for field in ["Word to find", "Filter rows", note_at(2, title: "Tide")] {
    tab.press_in(field, "end")
    before = tab.value(field)
    for (key, added) in [("l", "l"), ("ctrl+z", ""), ("ctrl+shift+z", "l")] {
      tab.press(key)
      expect tab.value(field) == before + added
    }
  }
}

fn senses(tab: BrowserTab, words: [Int]) -> List<Text> { words.map(it => tab.value(sense_at(it))) }

fn news(tab: BrowserTab) -> Text { tab.texts(css(".news")).join("") }

test "Ctrl+Z in a row takes back its typing, and then does what Undo does" {
  set_time_limit(2m)
  tab = open_works(three_works)
  enter(tab, sense_at(4), "glow")
  enter(tab, sense_at(13), "weight")
  tab.type(sense_at(16), "x")
  for (key, first, second, said) in [
    ("ctrl+z", "glow", "weight", ""),
    ("ctrl+z", "glow", "", "Undone: edited 1 row"),
    ("ctrl+z", "", "", "Undone: edited 1 row"),
    ("ctrl+shift+z", "glow", "", "Redone: edited 1 row"),
    ("ctrl+shift+z", "glow", "weight", "Redone: edited 1 row"),
  ] {
    tab.press(key)
    expect senses(tab, [4, 13, 16]) == [first, second, ""] and news(tab) == said
    expect tab.is_focused(sense_at(16))
  }

  tab.reload()
  expect senses(tab, [4, 13, 16]) == ["glow", "weight", ""]
}

test "the Redo button brings back a note that Ctrl+Z took from another row" {
  set_time_limit(2m)
  tab = open_works(three_works)
  enter(tab, note_at(4), "check this")
  tab.type(note_at(9), "x")
  for _ in 0..2 { tab.press("ctrl+z") }
  expect [tab.value(note_at(4)), tab.value(note_at(9))] == ["", ""]
  tab.click("Redo")
  expect [tab.value(note_at(4)), tab.value(note_at(9))] == ["check this", ""]
}

test "Ctrl+Z in a row goes on to undo a bulk label whole" {
  set_time_limit(2m)
  tab = open_works(three_works)
  enter(tab, sense_at(4), "glow")
  enter(tab, sense_at(9), "weight")
  tab.type(bar_field, "pale")
  tab.click("Label 9 visible rows")
  tab.press_in(sense_at(16), "end")
  tab.press("x")
  expect tab.value(sense_at(16)) == "palex"
  for _ in 0..2 { tab.press("ctrl+z") }
  expect news(tab) == "Undone: labeled 9 rows “pale”" and tab.is_focused(sense_at(16))
  expect senses(tab, [4, 9]) == ["glow", "weight"]
  expect senses_shown(tab).count(it => it.is_empty()) == 7
}

test "Ctrl+Z in a row leaves the filter and the search box alone" {
  set_time_limit(2m)
  tab = open_works(three_works)
  (box, typed) = each(("Filter rows", "boat"), ("Word to find", "light, boat"))
  if box == "Filter rows" { tab.type(box, typed) } else { find_word(tab, typed) }
  tab.type(sense_at(13), "x")
  for _ in 0..3 { tab.press("ctrl+z") }
  expect [tab.value(sense_at(13)), tab.value(box)] == ["", typed] and tab.is_focused(sense_at(13))
}

test "Ctrl+Z on a sense that's waiting in the bar leaves the rows alone" {
  set_time_limit(2m)
  tab = open_works(three_works)
  tab.type(bar_field, "pale")
  enter(tab, sense_at(4), "glow")
  tab.press_in(bar_field, "ctrl+z")
  expect tab.is_focused(bar_field)
    and [tab.value(bar_field), tab.value(sense_at(4))] == ["", "glow"]
  tab.reload()
  expect tab.value(sense_at(4)) == "glow"
}

test "undoing and redoing a pick gives the sense that she picked" {
  set_time_limit(2m)
  field = each(sense_at(9), "{bar_field}")
  tab = open_works(three_works)
  enter(tab, sense_at(4), "glow")
  tab.type(field, "g")
  tab.click(role(:option, "glow"))
  for key in ["ctrl+z", "ctrl+shift+z"] { tab.press(key) }
  expect [tab.value(field), tab.value(sense_at(4))] == ["glow", "glow"]
  if field == bar_field { return }
  tab.press("enter")
  expect senses(tab, [4, 9]) == ["glow", "glow"]
  expect tab.texts(css(".name, .heading .count")) == ["glow", "2", "No sense yet", "7"]
}

test "a pick that's been kept is undone and redone whole, from another row" {
  set_time_limit(2m)
  tab = open_works(three_works)
  enter(tab, sense_at(4), "glow")
  tab.type(sense_at(9), "g")
  for key in ["down", "enter"] { tab.press(key) }
  tab.type(sense_at(13), "x")
  for _ in 0..2 { tab.press("ctrl+z") }
  expect senses(tab, [4, 9, 13]) == ["glow", "", ""]
  tab.press("ctrl+shift+z")
  for _ in 0..2 {
    expect senses(tab, [4, 9, 13]) == ["glow", "glow", ""]
    tab.reload()
  }
}

// Each is a key, and what the field then shows.
fn expect_after_keys(tab: BrowserTab, field: Str, presses: [(Str, Str)]) {
  for (key, expected) in presses {
    tab.press(key)
    expect (key, tab.value(field)) == (key, expected)
  }
}

test "one press takes back a burst of typing, and leaves the caret where that was" {
  set_time_limit(2m)
  field = each(sense_at(4), note_at(4), "{bar_field}")
  tab = open_works(three_works[..1])
  tab.type(field, "é cd")
  for key in ["backspace", "backspace", "e", "f", "left", "left", "g", "h"] { tab.press(key) }
  expect_after_keys(tab, field, [("ctrl+z", "é ef"), ("x", "é xef"), ("ctrl+z", "é ef")])
  expect_after_keys(tab, field, [("ctrl+z", "é cd"), ("ctrl+y", "é ef"), ("ctrl+y", "é xef")])
  expect_after_keys(tab, field, [("y", "é xyef"), ("ctrl+a", "é xyef"), ("o", "o"), ("h", "oh")])
  expect_after_keys(tab, field, [("ctrl+z", "é xyef"), ("ctrl+y", "oh"), ("ctrl+y", "oh")])
}

test "the keys take back a row's typing from anywhere in that row, even if it's only a space" {
  set_time_limit(2m)
  tab = open_works(three_works[..1])
  enter(tab, sense_at(4), "glow")
  enter(tab, sense_at(9), "weight")
  tab.press_in(sense_at(4), "end")
  tab.press("space")
  for control in [note_at(4), "Select word 4 of Dawn"] {
    tab.focus(control)
    expect_after_keys(tab, sense_at(4), [("ctrl+z", "glow"), ("ctrl+shift+z", "glow ")])
    expect tab.is_focused(control) and tab.value(sense_at(9)) == "weight"
  }
}

test "typing that she has deleted by hand holds up neither Undo nor Redo" {
  set_time_limit(2m)
  tab = open_works(three_works[..1])
  enter(tab, sense_at(4), "glow")
  for (key, expected) in [("ctrl+z", ""), ("ctrl+y", "glow")] {
    tab.type(sense_at(9), "x")
    tab.press("backspace")
    tab.press(key)
    expect senses(tab, [4, 9]) == [expected, ""]
  }
}

test "Ctrl+Z takes back her own typing, and not another tab's note on that row" {
  set_time_limit(2m)
  first = open_works(three_works[..1])
  second = test_tabs.open_tab("/")
  first.type(sense_at(4), "glow")
  test_tabs.wait(1s)
  enter(second, note_at(4), "check this")
  for (key, expected) in [("ctrl+z", ""), ("ctrl+y", "glow"), ("ctrl+z", ""), ("ctrl+z", "")] {
    first.press(key)
    test_tabs.wait(1s)
    for tab in [first, second] {
      expect [tab.value(sense_at(4)), tab.value(note_at(4))] == [expected, "check this"]
    }
  }
}

test "once the bar's field is empty, the keys do what the buttons do" {
  set_time_limit(2m)
  tab = open_works(three_works[..1])
  enter(tab, sense_at(4), "glow")
  tab.type(bar_field, "pale")
  for (key, expected) in [("ctrl+z", "glow"), ("ctrl+z", ""), ("ctrl+shift+z", "glow")] {
    tab.press(key)
    expect [tab.value(bar_field), tab.value(sense_at(4))] == ["", expected]
      and tab.is_focused(bar_field)
  }
}

test "a pick into the bar's empty field is still there after undo and redo" {
  set_time_limit(2m)
  tab = open_works(three_works[..1])
  enter(tab, sense_at(4), "glow")
  tab.click(bar_field)
  tab.click(role(:option, "glow"))
  expect_after_keys(tab, bar_field, [("ctrl+z", "glow"), ("ctrl+shift+z", "glow")])
  expect tab.value(sense_at(4)) == "glow"
}

test "Enter after Ctrl+Z doesn't pick a suggestion that she hadn't chosen" {
  set_time_limit(2m)

  // The bar's list stays on the one that she chose, and a row's starts over.
  (field, expected) = each((sense_at(13), ""), ("{bar_field}", "glow"))
  tab = open_works(three_works[..1])
  enter(tab, sense_at(4), "dim")
  enter(tab, sense_at(9), "glow")
  tab.type(field, "g")
  for key in ["down", "ctrl+z", "enter"] { tab.press(key) }
  expect tab.value(field) == expected
}

test "the focus stays with a row that the keys send far away, and never goes to another" {
  set_time_limit(2m)
  tab = test_tabs.open_tab("/")
  field = tab.name_of(sense_in(1))
  enter(tab, field, "pale")
  tab.click("Undo")
  tab.focus(field)
  for (key, expected) in [("ctrl+y", "pale"), ("ctrl+z", "insight")] {
    tab.press(key)
    expect tab.is_focused(field) and tab.value(field) == expected
  }

  // This time the row leaves the filter, and the keys still work.
  filter_by(tab, "Sense", "insight")
  tab.press_in(field, "ctrl+y")
  expect not tab.is_visible(field) and tab.count(css("input:focus, .occurrence :focus")) == 0
  tab.press("ctrl+z")
  expect tab.value(field) == "insight"
}

test "the keys go through a row's sense and note in the order that they were typed" {
  set_time_limit(2m)
  tab = open_works(three_works)
  tab.type(sense_at(4), "glow")
  tab.type(note_at(4), "why")
  for (key, expected) in [
    ("ctrl+z", ["glow", ""]),
    ("ctrl+z", ["", ""]),
    ("ctrl+shift+z", ["glow", ""]),
    ("ctrl+shift+z", ["glow", "why"]),
  ] {
    tab.press(key)
    expect [tab.value(sense_at(4)), tab.value(note_at(4))] == expected and news(tab) == ""
  }
}

test "undo and redo work from the keys and the buttons" {
  tab = open_candles()
  expect tab.is_disabled("Undo")
  give_senses(tab, ["a", "b"])
  tab.press("ctrl+z")
  expect senses_shown(tab)[..2] == ["a", ""]
  tab.click("Undo")
  expect senses_shown(tab)[..2] == ["", ""] and tab.is_disabled("Undo")
  tab.click("Redo")
  tab.press("ctrl+shift+z")
  expect senses_shown(tab)[..2] == ["a", "b"]
}
