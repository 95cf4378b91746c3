// The sense that's being typed in the bar, to label many rows with.
import ./typing { Burst, Direction, Typing }

pub const id: HtmlName = "bulk-sense"

var typed = Typing<Text>("")
pub live sense = @typed.shown

pub fn write(text: Str, burst: Burst) { @typed.write(text, burst) }

// A pick into an empty field isn't a step. If it were undone, no key would bring it back.
pub fn pick(chosen: Str) {
  if @sense.is_empty() { @typed = Typing<Text>(chosen) } else { write(chosen, :new_burst) }
}

pub fn clear() { @typed = Typing<Text>("") }

// Returns false if there's no step to take.
pub fn step(direction: Direction) -> Bool { @typed.step(direction) }
