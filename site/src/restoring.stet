// Gathering all of the reader's work for a backup, and putting a backup's work in its place.
//
// The browser can't save texts, ticks and labels in one step, so a restore has three:
//
// 1. The new texts are stored beside the old ones, under keys that name this restore. They count
//    for nothing yet.
// 2. The labels are replaced in a single write, which also holds the `Restore`. From then on every
//    tab reads that restore's texts (saved_texts.stet) and ticks (text_ticks.stet).
// 3. The earlier texts are removed.
//
// So wherever it fails or is cut off, the browser has all of the earlier work or all of the
// restored. app.stet claims that order.
import page
import ./backup { Work }
import ./labeling
import ./library
import ./saved_labels
import ./saved_texts { Batch }
import ./text_ticks

// Says which texts and ticks go with the labels that it's saved with.
pub data Restore { id: Text, set_aside: List<Text> }

pub fn gather_work() -> Work {
  library.catch_up()
  labeling.keep_draft()
  all = labeling.notebook.labels()
  backup.gather(library.own_texts, library.sample_texts, text_ticks.unticked, all)
}

// Returns false if the earlier work stays.
pub fn restore(work: Work) -> Bool {
  next = Restore { id: page.uuid(), set_aside: work.set_aside }
  batch = saved_texts.batch_of(work.texts, next.id)
  if await store_ahead(batch) and saved_labels.replace_all(work.labels, next) {
    keep_only(batch)
    return true
  }

  await saved_texts.discard_batch(batch)
  false
}

pub fn store_ahead(batch: Batch) -> Bool {
  before = text_ticks.restore_id
  if not await saved_texts.store_batch(batch) { return false }

  // If another tab has restored meanwhile, it may have cleared these away.
  library.catch_up()
  text_ticks.restore_id == before
}

pub fn keep_only(batch: Batch) {
  saved_texts.keep_only(batch)
  text_ticks.save()
  library.index_own()
}
