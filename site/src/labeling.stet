// The labels as they stand, and the one that's being typed. They're saved in the browser.
import browser
import json { Json }
import router
import storage
import ./labels { Label, Labels, Notebook }
import ./samples
import ./typing { Burst, Direction, Typing }

// A restore takes effect in the one write that saves its labels, so that write also says which
// texts and ticks go with them. See `library.restore`.
pub data Restore { id: Text, set_aside: List<Text> }

data Saved { labels: Labels, last_restore: Restore? = none }
Saved is Json

// What's typed in a row isn't kept until the focus leaves that row. Otherwise a new sense would
// move the row to another group, or out of a filter, before its note could be written.
pub data Draft { occurrence: Text, typing: Typing<Label> }

live saved = storage.slot(
  "labels",
  Saved { labels: samples.first_labels },
  area: :unsent,
  on.outside_change: take_in_saved(),
)

var has_saved_over_unreadable = false

pub live is_unreadable = @saved.is_unreadable
pub live is_incomplete = @is_unreadable or @has_saved_over_unreadable

pub var notebook = Notebook(@saved.value.labels)
pub var last_restore = @saved.value.last_restore
pub var draft: Draft? = none
pub var news = ""

// The occurrence whose row has the focus.
var focused: Text? = none

// What the browser had when this tab last read or wrote it. Any difference is another tab's work.
var last_stored: Labels = @saved.value.labels

fn take_in(stored: Saved) {
  if stored.last_restore == @last_restore { merge(stored.labels) } else { start_over(stored) }
}

// Nothing from before a restore is merged into it, even if it's unsaved or still being typed.
fn start_over(stored: Saved) {
  @last_restore = stored.last_restore
  @notebook = Notebook(stored.labels)
  @last_stored = stored.labels
  @draft = none
  @news = ""

  // Otherwise the slot would go on holding the labels that it couldn't save.
  if @saved.has_failed { save() }
  @has_saved_over_unreadable = false
}

// This forgets the history, since an undo would take back the other tab's work as well.
fn merge(stored: Labels) {
  if stored == @last_stored { return }
  @notebook = Notebook(labels.with_changes(@notebook.labels(), @last_stored, stored))
  if edit @draft is some(typed) {
    before = labels.label_of(@last_stored, typed.occurrence)
    theirs = labels.label_of(stored, typed.occurrence)

    // Only typing that hasn't been saved yet can be newer than theirs.
    if theirs != before {
      merged = theirs.with_changes(before, typed.typing.shown.tidied())
      typed.typing = Typing(@notebook.get(typed.occurrence))
      typed.typing.write(merged, :new_burst)
    }
  }

  @last_stored = stored
  @news = ""
}

fn take_in_saved() { take_in(@saved.value) }

// A tab that was frozen, or left by Back, hasn't heard of other tabs' edits. Each change begins
// with this, or it would save over them.
pub fn catch_up() {
  if not @saved.has_failed { return @saved.read_again() }
  if read_past_slot() is some(stored) { take_in(stored) }
}

// After a failed save, the slot no longer takes other tabs' values.
fn read_past_slot() -> Saved? { json.try_decode<Saved>(try Storage.get(:unsent, "labels")) }

live other_tabs = storage.watch("labels", on.outside_change: look_for_restore())

fn look_for_restore() {
  if not @saved.has_failed { return }
  stored = read_past_slot() else return
  if stored.last_restore != @last_restore { start_over(stored) }
}

// The draft is saved too, in case the tab is closed in the middle of a note.
fn save() {
  var all: Labels = @notebook.labels()
  if @draft is some(typed) {
    labels.put(edit all, typed.occurrence, typed.typing.shown.tidied())
  }

  if all == @saved.value.labels and not @saved.has_failed { return }
  if @is_unreadable { @has_saved_over_unreadable = true }
  @saved.set(Saved { labels: all, last_restore: @last_restore })
  if not @saved.has_failed { @last_stored = all }
}

fn save_now() {
  catch_up()
  save()
}

action save_after_pause() {
  restart if running

  await sleep(400ms)
  save_now()
}

// A reload doesn't wait for the pause, and a hidden tab may never run again.
task save_on_leaving {
  run while @draft is not none or @saved.has_failed

  window.on_pagehide(_ => save_now())
  document.on_visibilitychange(_ => save_now())
}

task ask_while_unsaved {
  run while @saved.has_failed

  await router.ask_before_leaving("Leave, and lose the labels that couldn’t be saved?")
}

pub fn shown_label(occurrence: Str) -> Label {
  if @draft is some(typed) and typed.occurrence == occurrence { return typed.typing.shown }
  @notebook.get(occurrence)
}

pub fn write_draft(occurrence: Str, label: Label, burst: Burst) {
  drawn = shown_label(occurrence)
  @focused = occurrence
  keep_draft_if_left()

  var typed = @draft.take() else Draft { occurrence, typing: Typing(@notebook.get(occurrence)) }

  // Catching up may have changed the field that isn't being typed in.
  typed.typing.write(typed.typing.shown.with_changes(drawn, label), burst)
  @draft = typed
  save_after_pause()
}

pub fn step_draft(direction: Direction) {
  if edit @draft is some(typed) { typed.typing.step(direction) }
  save_after_pause()
}

pub fn move_to(occurrence: Text?) {
  @focused = occurrence
  if not hold_rows_still.running { keep_draft_if_left() }
}

// A press moves the focus as it begins. If the rows moved then, it would end on something else.
pub action hold_rows_still() {
  restart if running

  await Window.wait_for(["mouseup", "dragend", "contextmenu"])
  keep_draft_if_left()
}

fn keep_draft_if_left() {
  catch_up()
  if @draft?.occurrence != @focused { keep_draft() }
}

pub fn keep_draft() {
  catch_up()
  typed = replace(edit @draft, none) else return
  @notebook.set(typed.occurrence, typed.typing.shown.tidied(), "edited 1 row")
  @news = ""
  save()
}

pub fn drop_draft() {
  catch_up()
  @draft = none
  save()
}

pub fn set_senses(occurrences: [Text], typed: Str) {
  keep_draft()
  sense = labels.tidy_sense(typed)
  count = occurrences.size.with_noun("row", "rows")
  change = if sense.is_empty() { "cleared {count}" } else { "labeled {count} “{sense}”" }
  @notebook.set_senses(occurrences, sense, change)
  @news = "You {change}"
  save()
}

// The history goes too, since it has steps in rows that no longer exist.
pub fn forget_text(source_id: Str) {
  catch_up()
  @notebook = Notebook(labels.without_text(@notebook.labels(), source_id))
  @news = ""
  save()
}

// Returns false, with nothing changed, if they can't be stored. It goes round the slot, which would
// keep them and try again.
pub fn replace_all(restored: Labels, restore: Restore) -> Bool {
  text = json.encode(Saved { labels: restored, last_restore: restore })
  if not Storage.set(:unsent, "labels", text) { return false }
  catch_up()
  true
}

pub fn undo() {
  keep_draft()
  if not @notebook.can_undo() { return }
  @news = "Undone: {@notebook.last_change()}"
  @notebook.undo()
  save()
}

pub fn redo() {
  keep_draft()
  if not @notebook.can_redo() { return }
  @notebook.redo()
  @news = "Redone: {@notebook.last_change()}"
  save()
}
