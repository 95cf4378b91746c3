// The browser has one history for all of a page's fields, which only a real one shows.
import test_tabs { BrowserTab }
import ./helpers { open_works, three_works }

with test_tabs

fn write(tab: BrowserTab, field: Str, text: Str) {
  tab.type(field, text)
  tab.press("enter")
}

test "Ctrl+Z in the search box takes back its letter, and no sense" {
  set_time_limit(2m)
  tab = open_works(three_works)
  (first, second) = ("Sense for word 4 of Dawn", "Sense for word 13 of Dawn")
  write(tab, first, "glow")
  write(tab, second, "weight")
  tab.press_in("Word to find", "end")
  tab.press("x")
  expect tab.value("Word to find") == "lightx"
  for _ in 0..5 { tab.press("ctrl+z") }
  for _ in 0..2 {
    expect ["Word to find", first, second].map(it => tab.value(it)) == ["light", "glow", "weight"]
    tab.reload()
  }
}

test "Ctrl+Z in the filter leaves a note, which Undo and Redo still reach" {
  set_time_limit(2m)
  tab = open_works(three_works)
  note = "Note for word 4 of Dawn"
  write(tab, note, "check this")
  tab.type("Filter rows", "l")
  for _ in 0..2 { tab.press("ctrl+z") }
  expect [tab.value("Filter rows"), tab.value(note)] == ["", "check this"]
  tab.click("Undo")
  expect tab.value(note) == ""
  tab.click("Redo")
  expect tab.value(note) == "check this"
}

// Leaves typing in `field` for the browser to undo, or to redo, and then presses those keys in
// `box`.
fn expect_keys_stay_in(tab: BrowserTab, box: Str, field: Str) {
  for keys in [["ctrl+z", "ctrl+z"], ["ctrl+shift+z", "ctrl+y"]] {
    tab.type(field, if tab.value(field) == "li" { "l" } else { "li" })
    if keys[0] != "ctrl+z" { tab.press("ctrl+z") }
    tab.focus(box)
    before = tab.value(field)
    for key in keys {
      tab.press(key)
      expect tab.value(field) == before and tab.is_focused(box)
    }
  }
}

test "the undo and redo keys in a box change no other field, whichever was typed in last" {
  set_time_limit(2m)
  tab = open_works(three_works[2..])
  boxes = ["Word to find", "Filter rows"]
  labels = ["Sense for word 2 of Tide", "Note for word 2 of Tide", "Sense for many rows"]
  for box in boxes {
    for field in labels + boxes.filter(it => it != box) { expect_keys_stay_in(tab, box, field) }
  }
}

test "nor do they in the dialog of texts" {
  set_time_limit(2m)
  tab = open_works(three_works[2..])
  tab.click("Your texts")
  for box in ["Title", "Its words", "Title of Tide"] {
    expect_keys_stay_in(tab, box, "Author of Tide")
  }
}

test "a box and a row still undo and redo their own typing" {
  set_time_limit(2m)
  tab = open_works(three_works[2..])
  for field in ["Word to find", "Filter rows", "Note for word 2 of Tide"] {
    tab.press_in(field, "end")
    before = tab.value(field)
    for (key, added) in [("l", "l"), ("ctrl+z", ""), ("ctrl+shift+z", "l")] {
      tab.press(key)
      expect tab.value(field) == before + added
    }
  }
}
