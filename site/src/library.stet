// The samples and the reader's own texts, and which of them are in the collection that's searched.
import browser
import json { Json }
import page
import storage
import text_search
import ./authors
import ./backup { Work }
import ./corpus { Corpus, Source, Trim }
import ./labeling
import ./samples
import ./saved_labels { Restore }

data OwnText { title: Text, body: Text, order: Int, author: Text? = none, trim: Trim? = none }
OwnText is Json

data SetAside { ids: List<Text> = [], restore_id: Text? = none }
SetAside is Json

// Ticks that were saved before the last restore give way to its own.
fn SetAside.after(self, last_restore: Restore?) -> SetAside {
  if last_restore is some(last) and last.id != @restore_id {
    return SetAside { ids: last.set_aside, restore_id: last.id }
  }

  self
}

live own = storage.records<OwnText>("texts", on.outside_change: index_own())
live set_aside = storage.slot("set-aside", SetAside {})
live unticked = @set_aside.value.after(saved_labels.last_restore)
pub live restore_id = @unticked.restore_id

pub live sample_texts: Corpus = samples.sources.map(source => corpus.index(source))
var own_texts: Corpus = []

pub live is_loading = @own.is_loading
pub live is_incomplete = @own.is_unavailable or @own.unreadable.any(key => is_current(key))
pub live shelf: Corpus = @own_texts + @sample_texts
pub live texts: Corpus = @shelf.filter(text => is_included(text.source.id))
pub live lengths: List<Size> = @texts.map(text => text.words.size)
pub live word_count = @lengths.sum()
pub live copied_text = corpus.find_copy(@texts)
pub live sample_count = @texts.count(text => samples.ids.has(text.source.id))
pub live authorless_count = @texts.count(text => text.source.author is none)
pub live has_authors = @authorless_count < @texts.size
pub live has_own_texts = not @own_texts.is_empty()

// Each author once, spelled as on their first ticked text if they have one.
pub live ticked_authors = authors.distinct(@texts.filter_map(text => text.source.author))
live all_authors = authors.distinct(@ticked_authors + @shelf.filter_map(text => text.source.author))

// The author of each text that has one, by the text's id.
pub live attributions = @shelf.filter_map(text => (text.source.id, try text.source.author))

// The trim of each text that has one, by the text's id.
pub live trims = @shelf.filter_map(text => (text.source.id, try text.source.trim))

// A heading, a filter and a row that's copied out all name a text by its title alone.
tested claim Set.of(@shelf.map(text => text.source.title)).size == @shelf.size

task index_once_loaded {
  run while not @own.is_loading
  restart on @restore_id

  index_own()
}

// Each restore stores its texts under keys of its own, and only the last one's are on the shelf.
fn key_of(id: Str, restored_by: Text?) -> Text {
  if restored_by is some(prefix) { "{prefix}:{id}" } else { id }
}

fn id_in(key: Str) -> Str { key.cut(':').1 else key }

fn is_current(key: Str) -> Bool { key == key_of(id_in(key), @restore_id) }

// Splitting a novel takes a moment, so a text that hasn't changed isn't split again.
fn index_own() {
  keys = @own.all.keys().filter(key => is_current(key)).sorted_by(key => @own.all[key].order)

  // Two tabs, or an earlier version of the page, may have saved the same title twice.
  var titles = samples.sources.map(source => source.title)
  @own_texts = keys.map(key => {
    saved = @own.all[key]
    title = corpus.free_title(saved.title, titles)
    titles.push(title)

    // A backup that was edited by hand may have a blank author.
    author = authors.tidy(saved.author else "")
    source = Source { id: id_in(key), title, body: saved.body, author, trim: saved.trim }
    @own_texts.first_where(text => text.source == source) else corpus.index(source)
  })
}

// A tab that slept through a restore would save a text or a tick among those that were replaced.
fn catch_up() {
  before = @restore_id
  saved_labels.catch_up()
  @set_aside.read_again()
  if @restore_id != before { index_own() }
}

pub fn title_at(position: Size) -> Text { @texts[position].source.title }

// Returns the authors that could be meant by what's been typed.
pub fn authors_like(typed: Str) -> List<Text> {
  @all_authors.filter(name => name != typed and text_search.contains(name, typed.trim()))
}

pub fn author_at(position: Size) -> Text? {
  @ticked_authors.first_where(name => authors.key_of(name) == @texts[position].author_key)
}

fn title_for(id: Str, typed: Str) -> Text {
  others = @shelf.filter(text => text.source.id != id)
  corpus.free_title(typed.trim(), others.map(text => text.source.title))
}

pub fn is_included(id: Str) -> Bool { not @unticked.ids.has(id) }

pub fn include(ids: [Text], is_wanted: Bool) {
  catch_up()
  last_restore = saved_labels.last_restore
  @set_aside.change(aside => {
    aside = aside.after(last_restore)
    aside.ids.retain(id => not ids.has(id))
    if not is_wanted { aside.ids.extend(ids) }
  })
}

// The first real text sets the samples aside, so that invented words don't get into real rates.
pub fn add(title: Str, typed_author: Str, body: Str) fails corpus.Refusal {
  if backup.is_marked(body) { fail corpus.Refusal.backup }
  catch_up()
  order = (@own.all.map((_, text) => text.order).max() else 0) + 1
  id = page.uuid()
  name = title_for(id, if title.is_blank() { "Text {order}" } else { title })
  author = authors.tidy(typed_author)
  added = corpus.index(Source { id, title: name, body, author })
  corpus.check_new(@shelf, added)
  if not @has_own_texts { include(samples.ids, false) }
  @own.set(key_of(id, @restore_id), OwnText { title: name, body, order, author })
  @own_texts.push(added)
}

pub fn rename(id: Str, title: Str) {
  if title.is_blank() { return }
  name = title_for(id, title)
  @own.change(key_of(id, @restore_id), text => text.title = name)
  index_own()
}

pub fn set_author(id: Str, typed: Str) {
  author = authors.tidy(typed)
  @own.change(key_of(id, @restore_id), text => text.author = author)
  index_own()
}

// This is false once the text has been trimmed, deleted or restored with other words.
pub fn still_has(seen: Source) -> Bool {
  @shelf.any(text => {
    text.source.id == seen.id and text.source.trim == seen.trim and text.source.body == seen.body
  })
}

// Returns false if the text is no longer as she saw it, since her yes was for those words. Labels
// aren't touched, so none is lost if this can't be saved and a reload brings the words back.
pub fn set_trim(seen: Source, trim: Trim) -> Bool {
  catch_up()
  if not still_has(seen) { return false }
  @own.change(key_of(seen.id, @restore_id), text => text.trim = trim)
  index_own()
  true
}

pub fn remove(id: Str) {
  @own.remove(key_of(id, @restore_id))
  index_own()
}

pub fn gather_work() -> Work {
  catch_up()
  labeling.keep_draft()
  backup.gather(@own_texts, @sample_texts, @unticked.ids, labeling.notebook.labels())
}

// The browser can't save texts, ticks and labels in one step. So the new texts are stored beside
// the old ones, where they count for nothing until the labels are saved. Wherever this fails or is
// cut off, the browser has all of the earlier work or all of the restored.
pub fn restore(work: Work) -> Bool {
  next = Restore { id: page.uuid(), set_aside: work.set_aside }
  var records = Map<Text, OwnText>()
  for at, text in work.texts {
    records[key_of(text.id, next.id)] = OwnText {
      title: text.title,
      body: text.body,
      order: at + 1,
      author: text.author,
      trim: text.trim,
    }
  }

  if await store_ahead(records) and saved_labels.replace_all(work.labels, next) {
    keep_only(records)
    return true
  }

  for key in records.keys() { _ = await Storage.set_file("texts/{key}", none) }
  false
}

// This goes round `own`, which can't tell a new failure from an earlier one.
pub fn store_ahead(records: Map<Text, OwnText>) -> Bool {
  before = @restore_id
  for key, text in records {
    if not await Storage.set_file("texts/{key}", File([json.encode(text)], key)) { return false }
  }

  // If another tab has restored meanwhile, it may have cleared these away.
  catch_up()
  @restore_id == before
}

pub fn keep_only(records: Map<Text, OwnText>) {
  for key in @own.all.keys() + @own.unreadable { @own.remove(key) }
  for key, text in records { @own.set(key, text) }
  @set_aside.set(@unticked)
  index_own()
}
