// Which edits make one step for the undo key. As in a browser's own undo, a burst of typing ends
// when she moves the caret, pastes, leaves the field or starts deleting.

// The kind of a burst's latest edit, and where that left the caret.
data Stroke { kind: Text, selection: (Int, Int)? }

var last: Stroke? = none

// Whether the edit that's being made belongs with the one before it.
pub var is_going_on = false

fn is_letter(kind: Str) -> Bool { kind is "insertText" | "insertCompositionText" }

pub fn hear_before_edit(event: TextEvent) {
  @is_going_on = @last is some(last)
    and event.selection == last.selection
    and (event.input_type == last.kind or is_letter(event.input_type))
}

pub fn hear_after_edit(event: TextEvent) {
  end()
  if is_letter(event.input_type) or event.input_type.starts_with("deleteContent") {
    @last = Stroke { kind: event.input_type, selection: event.selection }
  }
}

pub fn end() {
  @last = none
  @is_going_on = false
}
