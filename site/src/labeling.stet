// The labels as they stand, and the one that's being typed. They're saved in the browser.
import browser
import json { Json }
import storage
import widgets/shortcuts
import ./labels { Label, Labels, Notebook }
import ./samples

data Saved { labels: Labels }
Saved is Json

// What's typed in a row isn't kept until the focus leaves that row. Otherwise a new sense would
// move the row to another group, or out of a filter, before its note could be written.
pub data Draft { occurrence: Text, label: Label }

live saved = storage.slot(
  "labels",
  Saved { labels: samples.first_labels },
  area: :unsent,
  on.outside_change: start_from_saved(),
)

pub var notebook = Notebook(@saved.value.labels)
pub var draft: Draft? = none
pub var news = ""

// The draft's label as it was last saved, which may be a few keys behind.
var saved_draft: Label? = none

// This forgets the history, since an undo would take back another tab's work as well.
fn start_from_saved() {
  var all: Labels = @saved.value.labels

  // Our own draft comes back with the other tab's labels, and Escape still has to take it back.
  if @draft is some(typed) and labels.label_of(all, typed.occurrence) == @saved_draft {
    labels.put(edit all, typed.occurrence, @notebook.get(typed.occurrence))
  }

  @notebook = Notebook(all)
  @news = ""
}

// A tab that was frozen, or left by Back, hasn't heard of other tabs' edits. Each change begins
// with this, or it would save over them.
fn catch_up() { @saved.read_again() }

// The draft is saved too, in case the tab is closed in the middle of a note.
fn save() {
  var all: Labels = @notebook.labels()
  if @draft is some(typed) { labels.put(edit all, typed.occurrence, typed.label.tidied()) }
  @saved_draft = @draft?.label.tidied()
  if all != @saved.value.labels { @saved.set(Saved { labels: all }) }
}

fn save_draft() {
  catch_up()
  save()
}

action save_after_pause() {
  restart if running

  await sleep(400ms)
  save_draft()
}

// A reload doesn't wait for the pause, and a hidden tab may never run again.
task save_on_leaving {
  run while @draft is not none

  window.on_pagehide(_ => save_draft())
  document.on_visibilitychange(_ => save_draft())
}

pub fn shown_label(occurrence: Str) -> Label {
  if @draft is some(typed) and typed.occurrence == occurrence { return typed.label }
  @notebook.get(occurrence)
}

pub fn write_draft(occurrence: Str, label: Label) {
  move_to(occurrence)
  @draft = Draft { occurrence, label }
  save_after_pause()
}

pub fn move_to(occurrence: Str) {
  if @draft?.occurrence != occurrence { keep_draft() }
}

pub fn keep_draft() {
  catch_up()
  typed = replace(edit @draft, none) else return
  @notebook.set(typed.occurrence, typed.label.tidied(), "edited 1 row")
  @news = ""
  save()
}

pub fn drop_draft() {
  catch_up()
  @draft = none
  save()
}

pub fn set_senses(occurrences: [Text], typed: Str) {
  keep_draft()
  sense = labels.tidy_sense(typed)
  count = occurrences.size.with_noun("row", "rows")
  change = if sense.is_empty() { "cleared {count}" } else { "labeled {count} “{sense}”" }
  @notebook.set_senses(occurrences, sense, change)
  @news = "You {change}"
  save()
}

// The history goes too, since it has steps in rows that no longer exist.
pub fn forget_text(source_id: Str) {
  catch_up()
  @notebook = Notebook(labels.without_text(@notebook.labels(), source_id))
  @news = ""
  save()
}

pub fn undo() {
  keep_draft()
  if not @notebook.can_undo() { return }
  @news = "Undone: {@notebook.last_change()}"
  @notebook.undo()
  save()
}

pub fn redo() {
  keep_draft()
  if not @notebook.can_redo() { return }
  @notebook.redo()
  @news = "Redone: {@notebook.last_change()}"
  save()
}

pub fn hear_undo_keys(event: KeyEvent) {
  match shortcuts.keys_of(event) else "" {
    "mod+z" => undo()
    "mod+shift+z" | "mod+y" => redo()
    else => return
  }

  event.prevent_default()
}
