// The samples and the reader's own texts, and which of them are in the collection that's searched.
import page
import ./authors
import ./backup
import ./corpus { Corpus, Source }
import ./samples
import ./saved_labels
import ./saved_texts
import ./text_ticks

pub live sample_texts: Corpus = samples.sources.map(source => corpus.index(source))
pub var own_texts: Corpus = []

pub live shelf: Corpus = @own_texts + @sample_texts
pub live texts: Corpus = @shelf.filter(text => text_ticks.is_ticked(text.source.id))
pub live word_count = @texts.sum(text => text.words.size)
pub live copied_text = corpus.find_copy(@texts)
pub live sample_count = @texts.count(text => samples.ids.has(text.source.id))
pub live has_own_texts = not @own_texts.is_empty()

// A heading, a filter and a row that's copied out all name a text by its title alone.
tested claim Set.of(@shelf.map(text => text.source.title)).size == @shelf.size

task index_once_loaded {
  run while not saved_texts.is_loading
  restart on text_ticks.restore_id

  index_own()
}

// Splitting a novel takes a moment, so a text that hasn't changed isn't split again.
pub fn index_own() {
  // Two tabs, or an earlier version of the page, may have saved the same title twice.
  var titles = samples.sources.map(source => source.title)
  @own_texts = saved_texts.in_order().map(saved => {
    title = corpus.free_title(saved.title, titles)
    titles.push(title)

    // A backup that was edited by hand may have a blank author.
    author = authors.tidy(saved.author else "")
    source = Source { ..saved, title, author }
    @own_texts.first_where(text => text.source == source) else corpus.index(source)
  })
}

// A tab that slept through a restore would save a text or a tick among those that were replaced.
pub fn catch_up() {
  before = text_ticks.restore_id
  saved_labels.catch_up()
  text_ticks.read_again()
  if text_ticks.restore_id != before { index_own() }
}

pub fn title_at(position: Size) -> Text { @texts[position].source.title }

fn title_for(id: Str, typed: Str) -> Text {
  others = @shelf.filter(text => text.source.id != id)
  corpus.free_title(typed.trim(), others.map(text => text.source.title))
}

pub fn include(ids: [Text], is_wanted: Bool) {
  catch_up()
  text_ticks.set(ids, is_wanted)
}

// The first real text sets the samples aside, so that invented words don't get into real rates.
pub fn add(title: Str, typed_author: Str, body: Str) fails corpus.Refusal {
  if backup.is_marked(body) { fail corpus.Refusal.backup }
  catch_up()
  order = saved_texts.next_order()
  id = page.uuid()
  name = title_for(id, if title.is_blank() { "Text {order}" } else { title })
  author = authors.tidy(typed_author)
  added = corpus.index(Source { id, title: name, body, author })
  corpus.check_new(@shelf, added)
  if not @has_own_texts { include(samples.ids, is_wanted: false) }
  saved_texts.add(added.source, order)
  @own_texts.push(added)
}

pub fn rename(id: Str, title: Str) {
  if title.is_blank() { return }
  name = title_for(id, title)
  saved_texts.change(id, text => text.title = name)
  index_own()
}

pub fn remove(id: Str) {
  saved_texts.remove(id)
  index_own()
}
