// Nothing that's typed is lost, whatever other tabs and the browser's storage do.
import random
import test_tabs { css, open_tab, role, wait }
import ./helpers {
  add_texts, find_word, give_senses, note_in, open_candles, sense_in, senses_shown,
}

with test_tabs

test "a tab that was left in the middle of a row keeps another tab's note on it" {
  (first, second) = (open_candles(), open_candles())
  first.type(sense_in(1), "wax")
  wait(1s)
  second.type(note_in(1), "a signal")
  second.press("enter")
  first.close()
  expect (second.value(sense_in(1)), second.value(note_in(1))) == ("wax", "a signal")
}

test "a tab whose save failed keeps what another tab has saved since" {
  (first, second) = (open_candles(), open_candles())
  first.set_storage_full(true)
  give_senses(first, ["a"])
  first.set_storage_full(false)
  second.type(sense_in(3), "c")
  second.press("enter")
  first.type(sense_in(2), "b")
  first.press("enter")
  expect senses_shown(open_candles()) == ["a", "b", "c", "", ""]
}

test "typing on in a sense keeps a note that the tab hadn't heard of" {
  (first, second) = (open_candles(), open_candles())
  first.set_storage_full(true)
  first.type(sense_in(1), "wa")
  wait(1s)
  first.set_storage_full(false)
  second.type(note_in(1), "a signal")
  second.press("enter")
  first.press("x")
  first.press("enter")
  expect (second.value(sense_in(1)), second.value(note_in(1))) == ("wax", "a signal")
}

// Two tabs take turns in four fields. A tab may be left in mid-row, and its save may fail.
test "each field ends with what was last typed in it, in either tab" {
  set_time_limit(3m)
  var rng = random.new(each(0, 1, 2, 3, 10))
  tabs = [open_candles(), open_candles()]
  fields = [sense_in(1), note_in(1), sense_in(2), note_in(2)]
  var typed: List<Text> = List.filled(fields.size, "")

  // The other tab can't know of a change that isn't saved, so it stays out of those fields.
  var unsaved = [Set<Int>(), Set<Int>()]
  for step in 0..12 {
    (who, field, is_full) = (rng.below(2), rng.below(fields.size), rng.chance(0.25))
    if unsaved[1 - who].has(field) { continue }
    tab = tabs[who]
    typed[field] = "w{step.zero_pad(2)}"
    tab.set_storage_full(is_full)
    tab.type(fields[field], typed[field])
    if rng.chance(0.5) { tab.press("enter") } else { wait(1s) }
    tab.set_storage_full(false)
    if is_full { unsaved[who].add(field) } else { unsaved[who].clear() }
    saved = tab.stored(:unsent, "labels") else ""
    for at, target in fields {
      if unsaved[1 - who].has(at) { continue }
      expect tab.value(target) == typed[at]
      expect unsaved[who].has(at) or saved.contains(typed[at])
    }
  }
}

test "a label that couldn't be saved is saved on leaving, once there's room" {
  tab = open_candles()
  tab.set_storage_full(true)
  give_senses(tab, ["a"])
  tab.set_storage_full(false)
  tab.reload()
  expect senses_shown(tab) == ["a", "", "", "", ""]
}

// `button` finishes the work, and without one it's left in its field.
table Work  | field: Str                 | button: Str? {
  sense     | "Sense for word 1 of Ames" | none
  note      | "Note for word 1 of Ames"  | "Group by nothing"
  bulk      | "Sense for many rows"      | "Label 1 visible row"
  pasting   | "Its words"                | none
  text      | "Its words"                | "Add text"
  retitling | "Title of Ames"            | none
  title     | "Title of Ames"            | "Close"
  naming    | "Author of Ames"           | none
  author    | "Author of Ames"           | "Close"
}

test "the browser asks before a reload exactly when it would lose work" {
  set_time_limit(3m)
  (work, is_full) = (Work.all[each(0..Work.all.size)], each(false, true))
  tab = open_tab("/")
  add_texts(tab, [("Ames", "light")])
  if work is not :sense | :note | :bulk { tab.click("Your texts") }
  tab.set_storage_full(is_full)
  tab.type(work.field, "light zest")
  if work.button is some(button) { tab.click(button) }
  wait(1s)
  tab.reload()
  if work is :naming | :author { tab.click("Your texts") }
  is_kept = tab.screen().contains("zest")
  expect tab.browser_messages().has("Leave site?") == not is_kept
  expect is_kept == (not is_full and work is not :pasting | :retitling | :naming)
}

test "saved work that can't be read is reported, with or without rows, and isn't erased" {
  (kind, word) = (each("texts", "labels"), each("light", "zebra"))
  damaged = `{"labels":{"0@a":{"sen`
  tab = open_tab("/")
  find_word(tab, word)
  expect tab.count(css("main [role=alert]")) == 0
  if kind == "texts" {
    tab.store_file("texts/a", damaged.bytes)
  } else {
    tab.store(:unsent, "labels", damaged)
  }

  tab.reload()
  expect tab.has_text(css("main [role=alert]"), "saved {kind} couldn’t be read")
  expect (tab.stored_file("texts/a")?.text() else tab.stored(:unsent, "labels") else "") == damaged
}

test "a saved text that can't be read isn't left out in silence" {
  tab = open_tab("/")
  add_texts(tab, [("Ames", "light a")])
  tab.store_file("texts/b", `{"title":"Bell","bo`.bytes)
  tab.reload()
  expect tab.texts(css("main [role=alert]"))
    == ["Some of your saved texts couldn’t be read, so they aren’t counted. Try reloading."]
}

test "samples that come back after a failed save are called invented" {
  tab = open_tab("/")
  tab.set_storage_full(true)
  add_texts(tab, [("Ames", "light a")])
  tab.set_storage_full(false)
  add_texts(tab, [("Bell", "light b")])
  tab.reload()
  expect tab.has_text(css(".summary"), "from 10 texts, 8 of them invented.")
}

// This is what's in people's browsers, so it has to go on meaning the same.
test "labels that an earlier version saved are still on their words" {
  tab = open_tab("/")
  text = `{"title":"Own","body":"\ufeffÉ\r\n“Candle” 水 'candle","order":1}`
  entries = [
    `"10@own":{"sense":"quoted","note":""}`,
    `"25@own":{"sense":"last","note":""}`,
    `"1405@sample-1-marsh.txt":{"sense":"saved","note":"thrift"}`,
    `"723@sample-6-letters.txt":{"sense":"chapel","note":""}`,
  ]
  tab.store_file("texts/own", text.bytes)
  tab.store(:unsent, "labels", `{"labels":{` + entries.join(",") + `}}`)
  tab.reload()
  find_word(tab, "candle")
  tab.click("Group by nothing")
  expect senses_shown(tab) == ["quoted", "last", "", "saved", "", "", "chapel"]
  expect tab.value(note_in(4)) == "thrift"
}

test "what's typed just before a reload is kept, with no pause" {
  tab = open_candles()
  field = each(sense_in(2), note_in(2))
  tab.type(field, "wax")
  tab.reload()
  tab.click("Group by nothing")
  expect tab.value(field) == "wax"
}

// A phone may end a hidden tab without a word.
test "what's typed just before the tab is closed or hidden is kept" {
  tab = open_candles()
  tab.type(sense_in(2), "wax")
  if each(true, false) { tab.close() } else { tab.hide() }
  expect senses_shown(open_candles()) == ["", "wax", "", "", ""]
}

test "two tabs that label at the same time keep each other's work" {
  (first, second) = (open_candles(), open_candles())
  give_senses(first, ["a"])
  first.type(sense_in(2), "b")
  second.type(sense_in(3), "c")
  second.press("enter")
  first.press("enter")
  expect senses_shown(first) == ["a", "b", "c", "", ""]
  first.click("Undo")
  expect senses_shown(second) == ["a", "", "c", "", ""] and first.is_disabled("Undo")
}

test "a tab that slept through another's edit doesn't save over it" {
  tab = open_candles()
  tab.type(sense_in(1), "a")
  other = `{"labels":{"723@sample-6-letters.txt":{"sense":"chapel","note":""}}}`
  tab.store(:unsent, "labels", other, is_heard: false)
  ending = each("enter", "escape", "pause", "reload")
  match ending {
    "pause" => wait(1s)
    "reload" => tab.reload()
    else => tab.press(ending)
  }

  own = if ending == "escape" { "" } else { "a" }
  expect senses_shown(open_candles()) == [own, "", "", "", "chapel"]
}

test "a label that can't be saved is reported, and is saved with the next one" {
  tab = open_candles()
  tab.set_storage_full(true)
  give_senses(tab, ["a"])
  expect tab.has_text(role(:alert), "couldn't be saved")
  tab.set_storage_full(false)
  tab.type(sense_in(2), "b")
  tab.press("enter")
  expect senses_shown(open_candles()) == ["a", "b", "", "", ""]
}
