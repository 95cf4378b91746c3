// What's being typed in a row or the bar, and how to take it back. The browser's own undo replays
// keystrokes on whatever text is there by then. This keeps whole values, so it can only give back
// one that was shown.
import extra/undo

pub type Direction = undo | redo

// One press of the undo key takes back a whole burst of edits.
pub type Burst = new_burst | same_burst

pub type Typing<T> { pub readonly shown: T, history: undo.History<T> }
  claim @history.max_steps > 0

// No step is forgotten, since the undo key has to be able to get back to `start`.
pub fn Typing.new<T>(take start: T) -> Typing<T> {
  Typing { shown: start, history: undo.History<T>.new(Size.max_items()) }
}

// In the same burst, this is part of the latest step, unless that has been undone.
pub fn Typing.write<T: Copy + Equal>(edit self, take value: T, burst: Burst) {
  if value == @shown { return }
  joins = burst == :same_burst and @history.can_undo() and not @history.can_redo()
  if not joins { @history.record(@shown) }
  @shown = value
}

pub fn Typing.can_redo(self) -> Bool { @history.can_redo() }

// Returns false if there's no step to take.
pub fn Typing.step(edit self, direction: Direction) -> ignorable Bool {
  match direction {
    :undo => @history.undo(edit @shown)
    :redo => @history.redo(edit @shown)
  }
}

// Returns `after` up to the end of what has changed, which is where the caret belongs.
pub fn through_change(before: Str, after: Str) -> Str {
  same = before.common_prefix(after)
  after.trim_suffix(before.trim_prefix(same).common_suffix(after.trim_prefix(same)))
}

// Nothing calls these two. They state the rules about the keys, each of which takes several calls.
pub fn write_undo_and_redo(edit typing: Typing<Text>, value: Text) -> Text {
  require value != typing.shown
  claim result == old typing.shown and typing.shown == value

  typing.write(value, :new_burst)
  typing.step(:undo)
  undone = copy typing.shown
  typing.step(:redo)
  undone
}

pub fn undo_and_redo(edit typing: Typing<Text>) {
  claim typing.shown == old typing.shown

  if typing.step(:undo) { typing.step(:redo) }
}
