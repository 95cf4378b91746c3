// The samples and the reader's own texts, and which of them are in the collection that's searched.
import json { Json }
import page
import storage
import ./backup { Work }
import ./corpus { Corpus, Source }
import ./labeling
import ./samples

data OwnText { title: Text, body: Text, order: Int }
OwnText is Json

data SetAside { ids: List<Text> = [] }
SetAside is Json

live own = storage.records<OwnText>("texts", on.outside_change: index_own())
live set_aside = storage.slot("set-aside", SetAside {})

live sample_texts: Corpus = samples.sources.map(source => corpus.index(source))
var own_texts: Corpus = []

pub live is_loading = @own.is_loading
pub live is_incomplete = @own.is_unavailable or not @own.unreadable.is_empty()
pub live shelf: Corpus = @own_texts + @sample_texts
pub live texts: Corpus = @shelf.filter(text => is_included(text.source.id))
pub live lengths: List<Size> = @texts.map(text => text.words.size)
pub live word_count = @lengths.sum()
pub live copied_text = corpus.find_copy(@texts)
pub live sample_count = @texts.count(text => samples.ids.has(text.source.id))
pub live has_own_texts = not @own_texts.is_empty()

// A heading, a filter and a row that's copied out all name a text by its title alone.
tested claim Set.of(@shelf.map(text => text.source.title)).size == @shelf.size

task index_once_loaded {
  run while not @own.is_loading

  index_own()
}

// Splitting a novel takes a moment, so a text that hasn't changed isn't split again.
fn index_own() {
  ids = @own.all.keys().sorted_by(id => @own.all[id].order)

  // Two tabs, or an earlier version of the page, may have saved the same title twice.
  var titles = samples.sources.map(source => source.title)
  @own_texts = ids.map(id => {
    title = corpus.free_title(@own.all[id].title, titles)
    titles.push(title)
    source = Source { id, title, body: @own.all[id].body }
    @own_texts.first_where(text => text.source == source) else corpus.index(source)
  })
}

pub fn title_at(position: Size) -> Text { @texts[position].source.title }

fn title_for(id: Str, typed: Str) -> Text {
  others = @shelf.filter(text => text.source.id != id)
  corpus.free_title(typed.trim(), others.map(text => text.source.title))
}

pub fn is_included(id: Str) -> Bool { not @set_aside.value.ids.has(id) }

pub fn include(ids: [Text], is_wanted: Bool) {
  @set_aside.change(aside => {
    aside.ids.retain(id => not ids.has(id))
    if not is_wanted { aside.ids.extend(ids) }
  })
}

// The first real text sets the samples aside, so that invented words don't get into real rates.
pub fn add(title: Str, body: Str) fails corpus.Refusal {
  if backup.is_marked(body) { fail corpus.Refusal.backup }
  order = (@own.all.map((_, text) => text.order).max() else 0) + 1
  id = page.uuid()
  name = title_for(id, if title.is_blank() { "Text {order}" } else { title })
  added = corpus.index(Source { id, title: name, body })
  corpus.check_new(@shelf, added)
  if not @has_own_texts { include(samples.ids, false) }
  @own.set(id, OwnText { title: name, body, order })
  @own_texts.push(added)
}

pub fn rename(id: Str, title: Str) {
  if title.is_blank() { return }
  name = title_for(id, title)
  @own.change(id, text => text.title = name)
  index_own()
}

pub fn remove(id: Str) {
  @own.remove(id)
  index_own()
}

pub fn gather_work() -> Work {
  labeling.keep_draft()
  @set_aside.read_again()
  backup.gather(@own_texts, @sample_texts, @set_aside.value.ids, labeling.notebook.labels())
}
