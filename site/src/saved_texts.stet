// The reader's own texts as the browser keeps them for all tabs, with a record for each.
import browser
import json { Json }
import storage
import ./corpus { Source, Trim }
import ./library
import ./text_ticks

const name = "texts"

// A text's id is in its record's key.
pub data OwnText { title: Text, body: Text, order: Int, author: Text? = none, trim: Trim? = none }
pub OwnText is Json

fn record_of(source: Source, order: Int) -> OwnText {
  // So a field that's added to Source can't be dropped on its way in or out.
  claim result.source(source.id) == source

  OwnText {
    title: source.title,
    body: source.body,
    order,
    author: source.author,
    trim: source.trim,
  }
}

fn OwnText.source(self, id: Str) -> Source {
  Source { id, title: @title, body: @body, author: @author, trim: @trim }
}

live own = storage.records<OwnText>(name, on.outside_change: library.index_own())

pub live is_loading = @own.is_loading
pub live is_incomplete = @own.is_unavailable or @own.unreadable.any(key => is_current(key))

// Each restore stores its texts under keys of its own, and only the last one's are current.
fn key_of(id: Str, restored_by: Text?) -> Text {
  if restored_by is some(prefix) { "{prefix}:{id}" } else { id }
}

fn current_key(id: Str) -> Text { key_of(id, text_ticks.restore_id) }

fn id_in(key: Str) -> Str { key.cut(':').1 else key }

fn is_current(key: Str) -> Bool { key == current_key(id_in(key)) }

pub fn in_order() -> List<Source> {
  keys = @own.all.keys().filter(key => is_current(key)).sorted_by(key => @own.all[key].order)
  keys.map(key => @own.all[key].source(id_in(key)))
}

pub fn next_order() -> Int { (@own.all.map((_, text) => text.order).max() else 0) + 1 }

pub fn add(source: Source, order: Int) {
  @own.set(current_key(source.id), record_of(source, order))
}

pub fn change(id: Str, make_change: fn(edit OwnText)) { @own.change(current_key(id), make_change) }

pub fn remove(id: Str) { @own.remove(current_key(id)) }

// The records of one restore, by their keys.
pub type Batch = Map<Text, OwnText>

pub fn batch_of(texts: [Source], restore_id: Text) -> Batch {
  var batch = Batch()
  for at, text in texts { batch[key_of(text.id, restore_id)] = record_of(text, at + 1) }

  batch
}

// These two go round `own`, which can't tell a new failure from an earlier one.
pub fn store_batch(batch: Batch) -> Bool {
  for key, text in batch {
    if not await Storage.set_file(path_of(key), File([json.encode(text)], key)) { return false }
  }

  true
}

pub fn discard_batch(batch: Batch) {
  for key in batch.keys() { _ = await Storage.set_file(path_of(key), none) }
}

fn path_of(key: Str) -> Text { "{name}/{key}" }

pub fn keep_only(batch: Batch) {
  for key in @own.all.keys() + @own.unreadable { @own.remove(key) }
  for key, text in batch { @own.set(key, text) }
}
