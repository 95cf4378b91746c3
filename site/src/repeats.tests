import ./helpers { rows_in }
import ./samples

// Each word of a text here becomes a line, which differs from others only in that word.
fn repeat_in(texts: [Str]) -> Repeat? {
  bodies = texts.map(text => text.words().list().map(word => "a b c light d e {word}").join(" "))
  find(rows_in(bodies.map(body => body[..])))
}

expect repeat_in([]) is none
expect find(rows_in(samples.sources.map(source => source.body[..]))) is none

test "it takes three lines, and over half of a text's, in one other text" {
  expect repeat_in(["x", "p q r s t", "p q r u v w"])
    == Repeat { text: 1, other: 2, repeated: 3, lines: 5 }
  expect repeat_in(["p q r u v w", "p q r"]) == Repeat { text: 1, other: 0, repeated: 3, lines: 3 }
  expect repeat_in(["p q r s t x", "p q r u v w"]) is none
  expect repeat_in(["p q", "p q"]) is none
  expect repeat_in(["p q r s", "p q", "r s"]) is none
}

test "a refrain within one text isn't a repeat" { expect repeat_in(["p p p p", "q"]) is none }
