// What the undo and redo keys do, wherever the focus is.
//
// The browser has one history for all of a page's fields, so its undo in one would go on to erase
// what was typed in the others. So the row that's being typed in and the bar's field each keep
// their own (typing.stet), in steps of a burst (bursts.stet). Any other field is left to the
// browser, which is kept from reaching past it.
import browser
import widgets/shortcuts
import ./bulk_field
import ./labeling
import ./saved_labels
import ./typing { Direction }

// Each row and the bar wear these classes, to say that they keep their own history.
pub const row_class: Literal = "row-history"
pub const bar_class: Literal = "bar-history"

pub fn direction_of(event: KeyEvent) -> Direction? {
  match shortcuts.keys_of(event) else "" {
    "mod+z" => :undo
    "mod+shift+z" | "mod+y" => :redo
    else => none
  }
}

// If it's one of these keys, this keeps it from the browser.
fn intercept(event: KeyEvent) -> Direction? {
  direction = try direction_of(event)
  event.prevent_default()
  direction
}

pub fn hear_outside_fields(event: KeyEvent) {
  if not event.in_text_field { step_in_rows(intercept(event) else return) }
}

// `shown` reads the field that has the focus, which may not be the one that changes.
pub fn hear_in_row(event: KeyEvent, field_id: HtmlName, shown: fn() -> Text) {
  direction = intercept(event) else return
  before = shown()
  step_in_rows(direction)
  if shown() != before { place_caret(field_id, before, shown()) }
}

pub fn hear_in_bar(event: KeyEvent) { step_in_bar(intercept(event) else return) }

// The browser is about to use its own history, for a key in another field or for its menu.
task hear_browser_undo {
  document.on_beforeinput(event => {
    direction: Direction = match event.input_type {
      "historyUndo" => :undo
      "historyRedo" => :redo
      else => return
    }

    focused = document.active_element else return
    is_for_label = event.target?.as<Element>()?.matches(".{row_class} *, .{bar_class} *") == true
    is_for_other_field = focused.matches("input, textarea") and event.target != focused
    if is_for_label or is_for_other_field { event.prevent_default() }
    if focused.matches(".{row_class} input") { step_in_rows(direction) }
    if focused.matches(".{bar_class} input") { step_in_bar(direction) }
  })
}

// Undoes or redoes a row's typing, and does what the buttons do once the row shows none.
fn step_in_rows(direction: Direction) {
  saved_labels.catch_up()
  if labeling.draft is some(draft) {
    is_unkept = draft.typing.shown != labeling.notebook.get(draft.occurrence)
    if is_unkept or (direction == :redo and draft.typing.can_redo()) {
      return labeling.step_draft(direction)
    }
  }

  if direction == :undo { labeling.undo() } else { labeling.redo() }
}

// Undoes or redoes the bar's typing, and goes on to the rows once its field is empty.
fn step_in_bar(direction: Direction) {
  before = copy bulk_field.sense
  if before.is_empty() { return step_in_rows(direction) }
  if bulk_field.step(direction) { place_caret(bulk_field.id, before, bulk_field.sense) }
}

fn place_caret(field_id: HtmlName, before: Str, after: Str) {
  Window.place_caret(field_id, typing.through_change(before, after))
}
