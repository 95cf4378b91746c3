// The labels as they stand in this tab, the one that's being typed, and each way to change them.
import browser
import ./labels { Label, Labels, Notebook }
import ./saved_labels { catch_up }
import ./typing { Burst, Direction, Typing }

// What's typed in a row isn't kept until the focus leaves that row. Otherwise a new sense would
// move the row to another group, or out of a filter, before its note could be written.
pub data Draft { occurrence: Text, typing: Typing<Label> }

pub var notebook = Notebook(saved_labels.last_stored)
pub var draft: Draft? = none
pub var news = ""

// The occurrence whose row has the focus.
var focused: Text? = none

pub fn shown_label(occurrence: Str) -> Label {
  if @draft is some(typed) and typed.occurrence == occurrence { return typed.typing.shown }
  @notebook.get(occurrence)
}

pub fn write_draft(occurrence: Str, label: Label, burst: Burst) {
  drawn = shown_label(occurrence)
  @focused = occurrence
  keep_draft_if_left()

  var typed = @draft.take() else Draft { occurrence, typing: Typing(@notebook.get(occurrence)) }

  // Catching up may have changed the field that isn't being typed in.
  typed.typing.write(typed.typing.shown.with_changes(drawn, label), burst)
  @draft = typed
  save_after_pause()
}

pub fn step_draft(direction: Direction) {
  if edit @draft is some(typed) { typed.typing.step(direction) }
  save_after_pause()
}

pub fn move_to(occurrence: Text?) {
  @focused = occurrence
  if not hold_rows_still.running { keep_draft_if_left() }
}

// A press moves the focus as it begins. If the rows moved then, it would end on something else.
pub action hold_rows_still() {
  restart if running

  await Window.wait_for(["mouseup", "dragend", "contextmenu"])
  keep_draft_if_left()
}

fn keep_draft_if_left() {
  catch_up()
  if @draft?.occurrence != @focused { keep_draft() }
}

pub fn keep_draft() {
  catch_up()
  typed = replace(edit @draft, none) else return
  @notebook.set(typed.occurrence, typed.typing.shown.tidied(), "edited 1 row")
  @news = ""
  save()
}

pub fn drop_draft() {
  catch_up()
  @draft = none
  save()
}

pub fn set_senses(occurrences: [Text], typed: Str) {
  keep_draft()
  sense = labels.tidy_sense(typed)
  count = occurrences.size.with_noun("row", "rows")
  change = if sense.is_empty() { "cleared {count}" } else { "labeled {count} “{sense}”" }
  @notebook.set_senses(occurrences, sense, change)
  @news = "You {change}"
  save()
}

// The history goes too, since it has steps in rows that no longer exist.
pub fn forget_text(source_id: Str) {
  catch_up()
  @notebook = Notebook(labels.without_text(@notebook.labels(), source_id))
  @news = ""
  save()
}

pub fn undo() {
  keep_draft()
  if not @notebook.can_undo() { return }
  @news = "Undone: {@notebook.last_change()}"
  @notebook.undo()
  save()
}

pub fn redo() {
  keep_draft()
  if not @notebook.can_redo() { return }
  @notebook.redo()
  @news = "Redone: {@notebook.last_change()}"
  save()
}

pub fn start_over(restored: Labels) {
  @notebook = Notebook(restored)
  @draft = none
  @news = ""
}

// Takes in another tab's edits. This forgets the history, since an undo would take those back too.
pub fn merge(before: Labels, after: Labels) {
  @notebook = Notebook(labels.with_changes(@notebook.labels(), before, after))
  @news = ""
  if edit @draft is some(typed) {
    earlier = labels.label_of(before, typed.occurrence)
    theirs = labels.label_of(after, typed.occurrence)

    // Only typing that hasn't been saved yet can be newer than theirs.
    if theirs != earlier {
      merged = theirs.with_changes(earlier, typed.typing.shown.tidied())
      typed.typing = Typing(@notebook.get(typed.occurrence))
      typed.typing.write(merged, :new_burst)
    }
  }
}

// The draft is saved too, in case the tab is closed in the middle of a note.
fn save() {
  var all: Labels = @notebook.labels()
  if @draft is some(typed) {
    labels.put(edit all, typed.occurrence, typed.typing.shown.tidied())
  }

  saved_labels.save(all)
}

fn save_now() {
  catch_up()
  save()
}

action save_after_pause() {
  restart if running

  await sleep(400ms)
  save_now()
}

// A reload doesn't wait for the pause, and a hidden tab may never run again.
task save_on_leaving {
  run while @draft is not none or saved_labels.has_failed

  window.on_pagehide(_ => save_now())
  document.on_visibilitychange(_ => save_now())
}
