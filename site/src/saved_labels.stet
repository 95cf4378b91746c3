// The labels as the browser keeps them for all tabs, and how this tab stays in step with that.
import browser
import json { Json }
import router
import storage
import ./labeling
import ./labels { Labels }
import ./restoring { Restore }
import ./samples

const name = "labels"

// A restore takes effect in the one write that saves its labels.
data Saved { labels: Labels, last_restore: Restore? = none }
Saved is Json

live saved = storage.slot(
  name,
  Saved { labels: samples.first_labels },
  area: :unsent,
  on.outside_change: take_in_saved(),
)

var has_saved_over_unreadable = false

pub live has_failed = @saved.has_failed
pub live is_unreadable = @saved.is_unreadable
pub live is_incomplete = @is_unreadable or @has_saved_over_unreadable

pub var last_restore = @saved.value.last_restore

// What the browser had when this tab last read or wrote it. Any difference is another tab's work.
pub var last_stored: Labels = @saved.value.labels

fn take_in_saved() { take_in(@saved.value) }

fn take_in(stored: Saved) {
  if stored.last_restore != @last_restore { return start_over(stored) }
  if stored.labels == @last_stored { return }
  labeling.merge(@last_stored, stored.labels)
  @last_stored = stored.labels
}

// Nothing from before a restore is merged into it, even if it's unsaved or still being typed.
fn start_over(stored: Saved) {
  @last_restore = stored.last_restore
  @last_stored = stored.labels
  labeling.start_over(stored.labels)

  // Otherwise the slot would go on holding the labels that it couldn't save.
  if @saved.has_failed { save(copy stored.labels) }
  @has_saved_over_unreadable = false
}

// A tab that was frozen, or left by Back, hasn't heard of other tabs' edits. Each change begins
// with this, or it would save over them.
pub fn catch_up() {
  if not @saved.has_failed { return @saved.read_again() }
  if read_past_slot() is some(stored) { take_in(stored) }
}

// After a failed save, the slot no longer takes other tabs' values.
fn read_past_slot() -> Saved? { json.try_decode<Saved>(try Storage.get(:unsent, name)) }

live other_tabs = storage.watch(name, on.outside_change: look_for_restore())

fn look_for_restore() {
  if not @saved.has_failed { return }
  stored = read_past_slot() else return
  if stored.last_restore != @last_restore { start_over(stored) }
}

pub fn save(take all: Labels) {
  if all == @saved.value.labels and not @saved.has_failed { return }
  if @is_unreadable { @has_saved_over_unreadable = true }
  @saved.set(Saved { labels: all, last_restore: @last_restore })
  if not @saved.has_failed { @last_stored = all }
}

task ask_while_unsaved {
  run while @saved.has_failed

  await router.ask_before_leaving("Leave, and lose the labels that couldn’t be saved?")
}

// Returns false, with nothing changed, if they can't be stored. It goes round the slot, which would
// keep them and try again.
pub fn replace_all(restored: Labels, restore: Restore) -> Bool {
  text = json.encode(Saved { labels: restored, last_restore: restore })
  if not Storage.set(:unsent, name, text) { return false }
  catch_up()
  true
}
