// Which edits make one step for the undo key. As in a browser's own undo, a burst of typing ends
// when she moves the caret, pastes, leaves the field, or starts deleting or composing.
import ./typing { Burst }

// The kind of a burst's latest edit, and where that left the caret.
data Stroke { kind: Text, selection: (Int, Int)? }

var last: Stroke? = none

// Whether the edit that's being made belongs with the one before it.
pub var current = Burst.new_burst

pub fn hear_before_edit(event: TextEvent) {
  is_going_on = @last is some(stroke) and carries_on(stroke, event)
  @current = if is_going_on { :same_burst } else { :new_burst }
}

fn carries_on(stroke: Stroke, event: TextEvent) -> Bool {
  match event.input_type {
    // An input method selects what it's composing, which is one step from its start to its end.
    "insertCompositionText" => true
    "insertText" => event.selection == stroke.selection
    else => event.selection == stroke.selection and event.input_type == stroke.kind
  }
}

pub fn hear_after_edit(event: TextEvent) {
  end()
  kind = event.input_type
  if kind is "insertText" | "insertCompositionText" or kind.starts_with("deleteContent") {
    @last = Stroke { kind, selection: event.selection }
  }
}

pub fn end() {
  @last = none
  @current = :new_burst
}
