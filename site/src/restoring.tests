// Restore, on the page. test/faulty_storage.mjs has the faults that can't be made here.
import json
import test_tabs { BrowserTab, css, open_tab }
import ./backing_up { ames, back_up, back_up_ames_and_bell, sun_note }
import ./helpers {
  add_texts, authors_listed, bar_field, count_light, filter_by, find_word, five_works, give_senses,
  headings, open_candles, open_five_works, open_passage, open_works, sense_in, senses_shown,
  set_authors, three_works, toggle_texts, trim, without_ames, without_dawn,
}
import ./samples

with test_tabs

fn offer(tab: BrowserTab, file: [u8]) {
  tab.add_file("b.json", "application/json", file)
  tab.type(css(".backups [type=file]"), "b.json")
}

fn restore_from(tab: BrowserTab, file: Str) {
  offer(tab, file)
  tab.click("Replace")
}

fn label_all(tab: BrowserTab, sense: Str) {
  tab.type(bar_field, sense)
  tab.press("enter")
}

fn labels_of_ames(tab: BrowserTab) -> List<Text> {
  [2, 6].flat_map(word => ["Sense", "Note"].map(it => tab.value("{it} for word {word} of Ames")))
}

fn expect_ames_alone(tab: BrowserTab) {
  expect tab.texts(css(".source")) == ["Ames", "Ames"]
    and tab.has_text(css(".summary"), "in 8 words")
  expect labels_of_ames(tab) == ["sun", sun_note, "insight", ""]
}

// This reloads the page, and ticks Bell.
fn expect_ames_and_bell(tab: BrowserTab) {
  expect_ames_alone(tab)
  tab.reload()
  expect_ames_alone(tab)
  toggle_texts(tab, ["Bell"])
  expect tab.texts(css(".name")) == ["insight", "sun", "weight"]
  expect tab.texts(css(".heading .count, .whole b")) == ["1", "71.43", "1", "71.43", "1", "71.43"]
  find_word(tab, "lit")
  expect tab.value("Sense for word 4 of Bell") == "ignite"
}

test "a backup is restored in a fresh browser, which then writes the same file" {
  set_time_limit(2m)
  file = back_up_ames_and_bell(open_tab("/"))
  tab = open_tab("/", browser: "fresh")
  offer(tab, file)
  counts = "You now have 0 texts of your own and 100 labeled occurrences. "
    + "The file has 2 texts of your own and 104 labeled occurrences."
  expect tab.has_text(css("dialog[open]"), counts)
  tab.click("Replace")
  expect back_up(tab) == file
  expect_ames_and_bell(tab)
}

test "a restore takes back a bulk label from before a reload" {
  tab = open_tab("/")
  file = back_up(tab)
  label_all(tab, "oops")
  tab.reload()
  expect tab.texts(css(".name, .heading .count")) == ["oops", "119"]
  restore_from(tab, file)
  tab.click("Headings only")
  expect not tab.texts(css(".name")).has("oops") and tab.is_disabled("Undo")
  expect tab.texts(css(".name, .heading .count, .whole b, .without"))[..4]
    == ["insight", "30", "12.70", "2.48 without Plain Discourses"]
}

test "a no changes nothing, and a yes replaces a text of the same title" {
  set_time_limit(2m)
  tab = open_tab("/")
  file = back_up_ames_and_bell(tab)
  for button in ["Your texts", "Delete Ames", "Delete", "Close"] { tab.click(button) }
  add_texts(tab, [("Ames", "New light. {ames}")])
  label_all(tab, "new")
  offer(tab, file)
  tab.click("Cancel")
  expect senses_shown(tab) == ["new", "new", "new"]
  tab.click("Undo")
  expect senses_shown(tab) == ["", "", ""]
  restore_from(tab, file)
  expect tab.is_disabled("Redo") and back_up(tab) == file
  expect_ames_and_bell(tab)
}

test "an unsound file is refused with a reason, before any question" {
  set_time_limit(2m)
  tab = open_tab("/")
  file = back_up_ames_and_bell(tab)
  tab.click("Copy out")
  tab.click("Download every row as CSV")
  inside_a_letter = file.cut_text("é").0.size + 1
  refusals: List<(List<u8>, Str)> = [
    ([], "is empty"),
    (file.bytes[..file.size / 2], "is cut short or damaged"),
    (file.bytes[..inside_a_letter], "can’t be read as a whole backup"),
    (tab.downloads()[1].body, "isn’t a backup from this page"),
    (file.replace("The light of day", "A light of day").into_bytes(), "has a label on no word"),
  ]

  for (unsound, reason) in refusals {
    offer(tab, unsound)
    expect tab.has_text(css(".toasts"), "b.json {reason}. Nothing was changed.")
    expect tab.count(css("dialog[open]")) == 0
  }

  expect back_up(tab) == file and tab.is_enabled("Undo")
}

test "a restore that can't be stored says so, and leaves the earlier work" {
  set_time_limit(2m)
  file = back_up_ames_and_bell(open_tab("/"))
  tab = open_tab("/", browser: "full")
  add_texts(tab, [("Cole", "One light more.")])
  give_senses(tab, ["lamp"])
  earlier = back_up(tab)
  tab.set_storage_full(true)
  restore_from(tab, file)
  expect tab.has_text(css(".toasts"), "wasn’t restored, because this browser failed to store it")

  // Nothing of it may be saved later, either.
  tab.set_storage_full(each(true, false))
  for _ in 0..2 {
    expect tab.texts(css(".source")) == ["Cole"] and senses_shown(tab) == ["lamp"]
    expect back_up(tab) == earlier
    tab.reload()
  }
}

test "a restore replaces work that couldn't be saved or read, and its warnings" {
  set_time_limit(2m)
  tab = open_tab("/")
  file = back_up_ames_and_bell(tab)
  tab.store_file("texts/a", "?".bytes)
  tab.store(:unsent, "labels", "?")
  tab.reload()
  if each(false, true) {
    tab.set_storage_full(true)
    add_texts(tab, [("Cole", "One light more.")])
    toggle_texts(tab, ["Bell"])
    label_all(tab, "oops")
    tab.set_storage_full(false)
  }

  offer(tab, file)
  expect tab.has_text(css("dialog[open]"), "labels couldn’t be read. That work is replaced too.")
  tab.click("Replace")
  expect tab.count(css("main [role=alert]")) == 0 and back_up(tab) == file
  expect tab.stored_file("texts/a") is none
  expect_ames_and_bell(tab)
  expect tab.browser_messages() == []
}

test "a restore keeps the search, and clears the filters, the ticked rows and Undo" {
  tab = open_candles()
  file = back_up(tab)
  find_word(tab, "eels")
  give_senses(tab, ["fish"])
  filter_by(tab, "Sense", "No sense yet")
  tab.type("Filter rows", "e")
  tab.click("Select all rows shown")
  expect tab.is_visible("Label 2 ticked rows")
  restore_from(tab, file)
  expect tab.value("Word to find") == "eels" and senses_shown(tab) == ["", "", ""]
  expect tab.value("Filter rows") == "" and tab.is_disabled("Show all")
  expect tab.is_visible("Label 3 visible rows") and tab.is_disabled("Undo")
}

test "restored texts can be renamed, deleted and added to, and outlast damaged labels" {
  set_time_limit(2m)
  tab = open_tab("/")
  restore_from(tab, back_up_ames_and_bell(tab))
  add_texts(tab, [("Cole", "One light more.")])
  tab.click("Your texts")
  tab.type("Title of Bell", "Bly")
  for button in ["Delete Ames", "Delete", "Include Bly", "Close"] { tab.click(button) }
  tab.reload()
  expect tab.texts(css(".source")) == ["Bly", "Cole"] and senses_shown(tab) == ["weight", ""]
  tab.store(:unsent, "labels", "?")
  tab.reload()
  expect tab.texts(css(".source")) == ["Bly", "Cole"]
}

test "another tab takes up a restore, and doesn't save its older labels over it" {
  set_time_limit(3m)
  first = open_tab("/")
  file = back_up_ames_and_bell(first)
  label_all(first, "oops")
  second = open_tab("/")
  state = each("idle", "typing", "unsaved")
  second.set_storage_full(state == "unsaved")
  if state == "unsaved" {
    add_texts(second, [("Cole", "One light more.")])
    toggle_texts(second, ["Bell"])
    label_all(second, "older")
  }

  if state != "idle" { second.type("Note for word 2 of Ames", "older") }
  second.set_storage_full(false)
  restore_from(first, file)
  expect_ames_alone(second)
  expect second.is_disabled("Undo")
  second.type("Note for word 6 of Ames", "later")
  for tab in [second, first] {
    tab.reload()
    expect tab.texts(css(".source")) == ["Ames", "Ames"]
    expect labels_of_ames(tab) == ["sun", sun_note, "insight", "later"]
  }
}

test "a tab that slept through a restore drops its typing, and keeps what it does next" {
  set_time_limit(2m)
  tab = open_candles()
  next = each("typing", "ticking", "adding")
  if next == "typing" { tab.type(sense_in(1), "older") } else { tab.click("Your texts") }
  if next == "ticking" { tab.focus("Include A Marsh Journal") }
  if next == "adding" {
    tab.type("Its words", "candle")
    tab.focus("Add text")
  }

  restored = `{"labels":{"723@sample-6-letters.txt":{"sense":"chapel"}},`
    + `"last_restore":{"id":"r","set_aside":["sample-4-cookery.txt"]}}`
  tab.store(:unsent, "labels", restored, is_heard: false)
  tab.press(if next == "typing" { "enter" } else { "space" })
  tab.reload()
  tab.click("Group by nothing")
  match next {
    "typing" => expect senses_shown(tab) == ["", "", "chapel"]
    "ticking" => expect senses_shown(tab) == ["chapel"]
    else => expect tab.texts(css(".source")) == ["Text 1"]
  }
}

test "a backup gives back every author, in each tab and in a fresh browser" {
  set_time_limit(3m)
  first = open_five_works()
  file = back_up(first)
  second = open_tab("/")
  set_authors(first, [("Dusk", "Cole")])
  for tab in [first, second] { expect tab.texts(css(".without")) == ["125.00 without Cole"] }
  restore_from(first, file)
  fresh = open_tab("/", browser: "fresh")
  restore_from(fresh, file)
  for tab in [first, second, fresh] {
    expect headings(tab) == [without_ames]
    tab.reload()
    expect headings(tab) == [without_ames]
    expect authors_listed(tab) == ["Ames", "AMES", "Ames", "Bell", ""]
  }
}

// This is how Back up wrote those five texts before they could have authors.
fn file_without_authors() -> Text {
  texts = five_works.map(((title, _, body)) => {
    json.fill(`{"id":?,"title":?,"body":?}`, title.lower_ascii(), title, body)
  })

  rest = `"set_aside":` + json.encode(samples.ids) + `,"labels":{}}}`
  `{"concordance_backup":{"texts":[` + texts.join(",") + "]," + rest
}

test "a backup from before there were authors is restored, and leaves none" {
  set_time_limit(2m)
  tab = open_five_works()
  restore_from(tab, file_without_authors())
  expect headings(tab) == [without_dawn] and not tab.is_visible("Leave out author")
  expect authors_listed(tab) == ["", "", "", "", ""] and back_up(tab) == file_without_authors()
}

test "what to leave out is her choice, which no restore changes" {
  set_time_limit(2m)
  tab = open_five_works()
  file = back_up(tab)
  tab.click("Leave out text")
  restore_from(tab, file_without_authors())
  restore_from(tab, file)
  expect headings(tab) == [without_dawn]
  tab.click("Leave out author")
  expect headings(tab) == [without_ames]
}

test "trims reach another tab and a backup, and an earlier backup brings the words back" {
  set_time_limit(3m)
  first = open_works(three_works)
  first.type("Sense for word 4 of Dawn", "lamp")
  first.type("Sense for word 9 of Dawn", "sun")
  whole = back_up(first)
  second = open_tab("/")
  trim(first, "Start", "morning")
  trim(first, "End", "rose")
  expect count_light(first) == "7 occurrences in 36 words"
  trimmed = back_up(first)
  fresh = open_tab("/", browser: "fresh")
  restore_from(fresh, trimmed)
  for tab in [first, second, fresh] {
    for _ in 0..2 {
      expect tab.has_text(css(".summary"), "7 occurrences in 36 words")
      expect tab.texts(css(".name")) == ["sun", "No sense yet"]
      expect tab.value("Sense for word 2 of Dawn") == "sun"
      tab.reload()
    }
  }

  expect back_up(fresh) == trimmed
  restore_from(first, whole)
  for tab in [first, second] {
    expect tab.has_text(css(".summary"), "9 occurrences in 48 words")
    expect [4, 9].map(word => tab.value("Sense for word {word} of Dawn")) == ["lamp", "sun"]
  }
}

test "a yes doesn't cut words that a restore has brought back since the question" {
  set_time_limit(2m)
  first = open_works(three_works)
  whole = back_up(first)
  trim(first, "Start", "morning")
  second = open_tab("/")
  open_passage(second, "fell")
  second.click("Start the text here")
  restore_from(first, whole)
  second.click("Cut 2 words")
  expect second.has_text(css(".toasts"), "nothing was cut")
  expect count_light(second) == "9 occurrences in 48 words"
}
