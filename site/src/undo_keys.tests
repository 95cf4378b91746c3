// The browser has one history for all of a page's fields, which only a real one shows.
import test_tabs { BrowserTab }
import ./helpers { open_works, three_works }

with test_tabs

fn write(tab: BrowserTab, field: Str, text: Str) {
  tab.type(field, text)
  tab.press("enter")
}

test "Ctrl+Z in the search box takes back its letter, and no sense" {
  set_time_limit(2m)
  tab = open_works(three_works)
  (first, second) = ("Sense for word 4 of Dawn", "Sense for word 13 of Dawn")
  write(tab, first, "glow")
  write(tab, second, "weight")
  tab.press_in("Word to find", "end")
  tab.press("x")
  expect tab.value("Word to find") == "lightx"
  for _ in 0..5 { tab.press("ctrl+z") }
  for _ in 0..2 {
    expect ["Word to find", first, second].map(it => tab.value(it)) == ["light", "glow", "weight"]
    tab.reload()
  }
}

test "Ctrl+Z in the filter leaves a note, which Undo and Redo still reach" {
  set_time_limit(2m)
  tab = open_works(three_works)
  note = "Note for word 4 of Dawn"
  write(tab, note, "check this")
  tab.type("Filter rows", "l")
  for _ in 0..2 { tab.press("ctrl+z") }
  expect [tab.value("Filter rows"), tab.value(note)] == ["", "check this"]
  tab.click("Undo")
  expect tab.value(note) == ""
  tab.click("Redo")
  expect tab.value(note) == "check this"
}
