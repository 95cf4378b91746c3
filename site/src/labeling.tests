import test_tabs { css, open_tab, role, wait }
import ./helpers {
  filter_by, find_word, give_senses, note_in, open_candles, open_works, press_slowly, sense_in,
  senses_shown, three_works,
}

with test_tabs

test "labels stay with their occurrences through sorts, groups, searches and a reload" {
  tab = open_candles()
  give_senses(tab, ["window", "saved", "egg", "ends", "chapel"])
  tab.click("Sort by the word before")
  expect senses_shown(tab) == ["egg", "window", "chapel", "saved", "ends"]
  tab.click("Group by sense")
  expect senses_shown(tab) == ["chapel", "egg", "ends", "saved", "window"]
  find_word(tab, "eels")
  expect senses_shown(tab) == ["", "", ""]
  tab.reload()
  find_word(tab, "lantern, cand*")
  tab.click("Group by nothing")
  expect senses_shown(tab) == ["", "window", "saved", "egg", "ends", "chapel", ""]
  expect tab.is_visible("5 of 7 rows labeled")
}

test "a row stays put until its note is written, and then joins its group" {
  tab = open_candles()
  tab.click("Group by sense")
  tab.type(sense_in(1), " bees   wax ")
  tab.press("tab")
  expect tab.is_focused(note_in(1)) and tab.texts(css(".name")) == ["No sense yet"]
  tab.type(note_in(1), "a signal")
  tab.click(css("h1"))
  expect tab.texts(css(".name")) == ["bees wax", "No sense yet"]
  expect (tab.value(sense_in(1)), tab.value(note_in(1))) == ("bees wax", "a signal")
}

test "a row can be ticked straight after typing a sense that moves the rows" {
  tab = open_candles()
  tab.click("Group by sense")
  tab.type(sense_in(5), "wax")
  press_slowly(tab, "Select word 273 of The Frugal Kitchen")
  expect tab.is_checked("Select word 273 of The Frugal Kitchen")
  expect tab.texts(css(".name")) == ["wax", "No sense yet"]
}

test "a press does the same whether or not the typing before it was finished" {
  set_time_limit(2m)
  target: Text = each(
    css("tr:has([aria-label^='Select word 273']) .keyword"),
    css("tr:has(.blank) .verdict"),
    css("tr:has(.blank) .fold"),
    css("tr:has(.blank) [type=checkbox]"),
    role(:button, "Headings only"),
  )

  (finished, hurried) = (open_tab("/"), open_tab("/", browser: "another"))
  for tab in [finished, hurried] {
    find_word(tab, "candle")
    tab.type(sense_in(5), "wax")
    if tab == finished { tab.press("enter") }
    press_slowly(tab, target)
  }

  expect hurried.screen() == finished.screen()
}

test "a row's own passage opens straight after a sense that sends it out of sight" {
  tab = open_tab("/")
  tab.type(sense_in(1), "pale")
  if each(true, false) {
    press_slowly(tab, css("tr:nth-child(1 of .occurrence) .keyword"))
  } else {
    tab.press("shift+tab")
    tab.press("enter")
  }

  expect tab.is_visible("Word 177 of 285")
}

test "Enter works down the unlabeled rows, though each one leaves the filter" {
  tab = open_candles()
  filter_by(tab, "Sense", "No sense yet")
  tab.focus(sense_in(1))
  for sense in ["a", "b", "c"] {
    tab.type(css(".sense:focus"), sense)
    tab.press("enter")
  }

  tab.click("Show all")
  expect senses_shown(tab) == ["a", "b", "c", "", ""]
}

test "the arrows reach rows that weren't drawn yet, and step over headings" {
  tab = open_tab("/")
  tab.focus(sense_in(1))
  for _ in 0..31 { tab.press("down") }
  tab.press("up")
  expect tab.is_focused("Sense for word 6 of A Marsh Journal")
}

test "a sense in use is offered, but is taken only if it's picked" {
  tab = open_candles()
  give_senses(tab, ["waxwork", "wax"])
  tab.type(sense_in(3), "waxw")
  tab.press("down")
  tab.press("enter")
  expect senses_shown(tab) == ["waxwork", "wax", "waxwork", "", ""]
  expect tab.is_focused(sense_in(4))
}

test "Escape takes back what was being typed, and a reload doesn't" {
  tab = open_candles()
  tab.type(sense_in(1), "oops")
  wait(1s)
  tab.press("escape")
  tab.type(note_in(2), "half a thou")
  wait(1s)
  tab.reload()
  find_word(tab, "candle")
  expect (tab.value(sense_in(1)), tab.value(note_in(2))) == ("", "half a thou")
}

test "Escape closes a tooltip or the suggestions first, and then takes the typing back" {
  tab = open_candles()
  tab.type(note_in(2), "odd")
  give_senses(tab, ["waxwork"])
  tab.type(sense_in(2), "wax")
  if each(false, true) { tab.press("tab") }
  tab.press("escape")
  expect tab.value(sense_in(2)) == "wax"
  tab.press("escape")
  expect (tab.value(sense_in(2)), tab.value(note_in(2))) == ("", "odd")
}

test "Escape takes back typing that was saved, even after another tab's edit" {
  (first, second) = (open_candles(), open_candles())
  give_senses(first, ["wax"])
  first.type(sense_in(1), "oops")
  wait(1s)
  second.type(sense_in(3), "c")
  if each(false, true) { first.press("y") }
  second.press("enter")
  first.press("escape")
  expect senses_shown(first) == ["wax", "", "c", "", ""]
  expect senses_shown(second) == ["wax", "", "c", "", ""]
}

test "a sense isn't lost when its row is scrolled away while it's being typed" {
  tab = open_tab("/")
  tab.type(sense_in(1), "idiom")
  tab.scroll_by(css("#lines"), 0.0, 3000.0)
  tab.click("Headings only")
  expect tab.texts(css(".name")).has("idiom")
}

test "a sense with commas and colons can be filtered for" {
  tab = open_candles()
  give_senses(tab, ["#1: wax, 50%", "wax"])
  filter_by(tab, "Sense", "#1: wax, 50%")
  expect senses_shown(tab) == ["#1: wax, 50%"]
}

test "a long sense is cut short in its heading, and leaves the strip clear" {
  tab = open_candles()
  give_senses(tab, ["a very long sense ".repeat(8)])
  tab.click("Group by sense")
  expect not tab.bounding_boxes(css(".name"))[0].overlaps(tab.bounding_boxes(css(".strip"))[0])
}

test "Shift+Enter keeps a sense and goes up a row, and stays in the first" {
  set_time_limit(2m)
  tab = open_works(three_works)
  tab.click("Group by nothing")
  tab.type("Sense for word 9 of Dawn", "glow")
  for _ in 0..2 {
    tab.press("shift+enter")
    expect tab.is_focused("Sense for word 4 of Dawn") and tab.is_visible("1 of 9 rows labeled")
  }
}
