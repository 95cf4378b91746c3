// Back up, on the page.
import test_tabs { BrowserTab, css, open_blank_tab, open_tab }
import ./backup { Work }
import ./corpus
import ./helpers { add_texts, find_word, give_senses, toggle_texts }
import ./labels { Label }
import ./samples

with test_tabs

pub const ames = "The light of day. The light of reason."
const bell = "A light load lit the way."
pub const sun_note = `why, "so" né`

pub fn back_up(tab: BrowserTab) -> Text {
  before = tab.downloads().size
  tab.click("Back up")
  tab.downloads()[before].text()
}

// Bell ends up unticked, and the last sense is still being typed.
pub fn back_up_ames_and_bell(tab: BrowserTab) -> Text {
  add_texts(tab, [("Ames", ames), ("Bell", bell)])
  find_word(tab, "lit")
  give_senses(tab, ["ignite"])
  find_word(tab, "light")
  tab.type("Sense for word 2 of Bell", "weight")
  toggle_texts(tab, ["Bell"])
  tab.type("Sense for word 2 of Ames", "sun")
  tab.type("Note for word 2 of Ames", sun_note)
  tab.type("Sense for word 6 of Ames", "insight")
  back_up(tab)
}

fn work_in(file: Str) -> Work {
  backup.read(file, samples.sources.map(it => corpus.index(it)))
}

test "a backup has every text, tick and label, including one that's being typed" {
  work = work_in(back_up_ames_and_bell(open_tab("/")))
  expect work.texts.map(it => "{it.title}: {it.body}") == ["Ames: {ames}", "Bell: {bell}"]
  (first, second) = (work.texts[0].id, work.texts[1].id)
  expect work.set_aside == samples.ids + [second]
  var expected = copy samples.first_labels
  expected["4@{first}"] = Label { sense: "sun", note: sun_note }
  expected["22@{first}"] = Label { sense: "insight" }
  expected["2@{second}"] = Label { sense: "weight" }
  expected["13@{second}"] = Label { sense: "ignite" }
  expect work.labels == expected
}

test "a backup has what the browser failed to save" {
  tab = open_tab("/")
  tab.set_storage_full(true)
  add_texts(tab, [("Bell", bell)])
  give_senses(tab, ["weight"])
  work = work_in(back_up(tab))
  expect work.labels["2@{work.texts[0].id}"].sense == "weight" and work.set_aside == samples.ids
}

test "a backup's name has her own date" {
  tab = open_blank_tab()
  tab.set_time_zone("Pacific/Honolulu")
  tab.visit("/")
  tab.click("Back up")
  expect tab.downloads().map(file => file.name) == ["concordance-backup-2027-02-28.json"]
}

test "she's told first if a backup would lack work that couldn't be read" {
  tab = open_tab("/")
  kind = each("texts", "labels")
  if kind == "texts" {
    tab.store_file("texts/a", "?".bytes)
  } else {
    tab.store(:unsent, "labels", "?")
  }

  tab.reload()
  give_senses(tab, ["a"])
  tab.click("Back up")
  told = "Some of your saved {kind} couldn’t be read. The file would lack that work."
  expect tab.is_visible(told)
  tab.click("Cancel")
  expect tab.downloads().is_empty()
  tab.click("Back up")
  tab.click("Back up anyway")
  expect work_in(tab.downloads()[0].text()).labels.count((_, it) => it.sense == "a") == 1
}

test "a backup isn't added as a text, whether it's dropped or pasted" {
  tab = open_tab("/")
  file = back_up(tab)
  tab.add_file("b.json", "application/json", file.bytes)
  tab.click("Your texts")
  tab.drop_files(css(".drop-zone"), ["b.json"])
  reason = "is a backup, and not a text. To read it back in, close this and press “Restore”."
  expect tab.texts(css("form [role=alert]")) == ["b.json {reason}"]
  tab.paste("Its words", file.first_bytes(200))
  tab.click("Add text")
  expect tab.texts(css("form [role=alert]")) == ["That {reason}"]
  expect tab.is_visible("8 texts, 2,362 words")
}
