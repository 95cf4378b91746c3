import test_tabs { css, open_tab }
import ./helpers {
  bar_field, filter_by, give_senses, note_in, open_candles, press_slowly, sense_in, senses_shown,
}

with test_tabs

fn tick_in(row: Int) -> Text { css("tr:nth-child({row} of .occurrence) [type=checkbox]") }

test "a bulk label skips filtered rows, and one undo gives each row its own sense back" {
  tab = open_candles()
  tab.type(note_in(1), "a signal")
  give_senses(tab, ["a", "", "c", "d"])
  filter_by(tab, "Text", "A Marsh Journal")
  tab.type(bar_field, "wax")
  tab.click("Label 2 visible rows")
  tab.click("Show all")
  expect senses_shown(tab) == ["wax", "wax", "c", "d", ""]
  expect tab.value(note_in(1)) == "a signal"
  tab.click("Sort by the word before")
  tab.click("Undo")
  expect senses_shown(tab) == ["c", "a", "", "", "d"]
  expect tab.is_visible("Undone: labeled 2 rows “wax”")
}

test "a folded group isn't labeled, even where it's ticked" {
  tab = open_candles()
  give_senses(tab, ["a", "a", "a", "b", "b"])
  tab.click("Group by sense")
  tab.click("Tick the rows of b")
  tab.click("Rows of b")
  tab.type(bar_field, "wax")
  expect tab.is_disabled("Label 0 ticked rows")
  tab.click("Untick all")
  tab.click("Label 3 visible rows")
  tab.click("Group by nothing")
  expect senses_shown(tab) == ["wax", "wax", "wax", "b", "b"]
}

test "Shift ticks a run of rows as they're drawn, and the keys undo their label" {
  tab = open_candles()
  give_senses(tab, ["a", "b", "a", "b", "a"])
  tab.click("Group by sense")
  tab.click(tick_in(1))
  tab.key_down("shift")
  tab.click(tick_in(3))
  tab.key_up("shift")
  tab.click("Group by nothing")
  tab.type(bar_field, "wax")
  tab.press("enter")
  tab.press("enter")
  expect senses_shown(tab) == ["wax", "b", "wax", "b", "wax"]
  tab.press("ctrl+z")
  expect senses_shown(tab) == ["a", "b", "a", "b", "a"]
}

test "a double click on the eraser clears only what was ticked" {
  tab = open_candles()
  give_senses(tab, ["a", "b"])
  tab.click(tick_in(2))
  tab.double_click("Clear their senses")
  expect senses_shown(tab) == ["a", "", "", "", ""]
}

test "merging one sense into another keeps the filter, and changes the figures" {
  tab = open_tab("/")
  filter_by(tab, "Sense", "beacon")
  tab.type(bar_field, "illumination")
  tab.click("Label 8 visible rows")
  expect tab.is_visible("Label 0 visible rows")
  tab.click("Show all")
  expect tab.texts(css(".heading .count")).first() == "34"

  // That's 34 in 2,362 words, and 25 in the 2,082 that aren't the lighthouse's log.
  expect tab.texts(css(".rates b"))[..2] == ["14.39", "12.01"]
}

test "rows that are only scrolled out of sight are labeled too" {
  tab = open_tab("/")
  tab.type(bar_field, "any")
  tab.click("Label 119 visible rows")
  expect tab.is_visible("119 of 119 rows labeled")
}

test "a filter clears the ticks, so a ticked row that it hides isn't labeled" {
  tab = open_candles()
  tab.click(tick_in(1))
  tab.click(tick_in(3))
  filter_by(tab, "Text", "A Marsh Journal")
  tab.type(bar_field, "wax")
  expect not tab.is_checked(tick_in(1))
  tab.click("Label 2 visible rows")
  tab.click("Show all")
  expect senses_shown(tab) == ["wax", "wax", "", "", ""]
}

test "a run of ticks follows the rows to their new groups" {
  tab = open_candles()
  tab.click("Group by sense")
  tab.click(tick_in(5))
  tab.type(bar_field, "a")
  tab.press("enter")
  tab.click(tick_in(1))
  tab.key_down("shift")
  tab.click(tick_in(3))
  tab.key_up("shift")
  expect tab.is_visible("Label 3 ticked rows")
}

test "an undo after a bulk label that changed nothing leaves earlier work alone" {
  tab = open_candles()
  give_senses(tab, ["a"])
  tab.click(tick_in(2))
  tab.click("Clear their senses")
  tab.click("Undo")
  expect senses_shown(tab) == ["a", "", "", "", ""]
  expect tab.is_visible("Undone: cleared 1 row")
}

test "a button for one ticked row doesn't label the others when that row leaves the filter" {
  tab = open_candles()
  filter_by(tab, "Sense", "No sense yet")
  tab.click(tick_in(2))
  tab.type(bar_field, "wax")
  tab.type(sense_in(2), "b")
  press_slowly(tab, "Label 1 ticked row")
  tab.click("Show all")
  expect senses_shown(tab) == ["", "wax", "", "", ""]
}

test "each bulk button changes the rows that it stood for when it was pressed" {
  set_time_limit(2m)
  (ticks, sense) = each((0, "wax"), (2, "wax"), (1, ""), (2, ""))
  tab = open_candles()
  give_senses(tab, ["a", "a", "a", "a"])
  filter_by(tab, "Sense", "a")
  for row in 0..ticks { tab.click(tick_in(row + 1)) }

  tab.type(bar_field, sense)
  tab.type(sense_in(1), "b")
  press_slowly(tab, if sense.is_empty() { "Clear their senses" } else { css("footer .primary") })
  tab.click("Show all")
  changed = if ticks == 0 { 4 } else { ticks }
  for row, shown in senses_shown(tab) {
    expect shown == if row < changed { sense } else if row < 4 { "a" } else { "" }
  }

  tab.click("Undo")
  expect senses_shown(tab) == ["b", "a", "a", "a", ""]
}

test "the key at the bar goes there from a note, and keeps the note and the ticks" {
  tab = open_tab("/")
  tab.click("Group by nothing")
  before = senses_shown(tab)
  expect tab.texts(css("footer kbd:not(:has(kbd))")) == ["Ctrl", "B"]
  tab.click(tick_in(1))
  tab.click(tick_in(2))
  tab.type(note_in(1), "early")
  tab.press("ctrl+b")
  expect tab.is_focused(bar_field) and tab.is_visible("Label 2 ticked rows")
  tab.type(bar_field, "dawn")
  tab.press("enter")
  after = senses_shown(tab)
  expect after[..2] == ["dawn", "dawn"] and after[2..] == before[2..]
  expect (tab.stored(:unsent, "labels") else "").count("dawn") == 2
  expect tab.value(note_in(1)) == "early"
}

test "the key does what a click does, even if the typed row then leaves the filter" {
  (keyed, clicked) = (open_tab("/"), open_tab("/", browser: "another"))
  for tab in [keyed, clicked] {
    filter_by(tab, "Sense", "No sense yet")
    tab.click(tick_in(1))
    tab.click(tick_in(2))

    // This opens the suggestions too.
    tab.type(sense_in(1), "ins")
    if tab == keyed { tab.press("ctrl+b") } else { tab.click(bar_field) }
    expect tab.is_focused(bar_field) and tab.is_visible("Label 1 ticked row")
  }

  // A click also opens the field's suggestions.
  clicked.press("escape")
  expect keyed.screen() == clicked.screen()
}

test "the key works from every kind of control in the table" {
  tab = open_candles()
  word = css("tr:nth-child(1 of .occurrence) .keyword")
  for start in [tick_in(1), word, sense_in(1), css(".fold"), css(".verdict"), "Sort by sense"] {
    tab.press_in(start, "ctrl+b")
    expect tab.is_focused(bar_field)
  }
}
