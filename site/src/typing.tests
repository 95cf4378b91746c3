type Word = blank | g | glow
type Edit = write(Word, Burst) | step(Direction)

test "the keys go through exactly the values that ended a step" (edits: List<Edit>) {
  var typing = Typing(Word.blank), at = 0
  var values: List<Word> = [:blank]
  for change in edits {
    match change {
      :write(word, burst) => {
        typing.write(word, burst)
        if word == values[at] { continue }
        if burst == :new_burst or at == 0 or at < values.size - 1 { at += 1 }
        values = values[..at] + [word]
      }
      :step(direction) => {
        next = if direction == :undo { max(at - 1, 0) } else { min(at + 1, values.size - 1) }
        expect typing.step(direction) == (next != at)
        at = next
      }
    }

    expect typing.shown == values[at]
  }
}

test "undo gets back to the start, however many steps there are" {
  var typing = Typing(0)
  for value in 1..=5000 { typing.write(value, :new_burst) }
  while typing.step(:undo) {}
  expect typing.shown == 0
}

expect through_change("a pale light", "a light") == "a "
expect through_change("a light", "a pale light") == "a pale "
expect through_change("g", "gg") == "gg"
expect through_change("café 水", "cafè 水") == "cafè"
expect through_change("glow", "") == ""
