import ./helpers { text_of }

test "a passage has whole words, and stops at the ends of its text" {
  text = index(Source { id: "a", title: "A", body: "“One, two; thrée four five.”" })
  expect text.passage(2, 1) == Passage { before: "two; ", word: "thrée", after: " four" }
  expect text.passage(0, 1) == Passage { before: "“", word: "One", after: ", two" }
  expect text.passage(4, 9)
    == Passage { before: "“One, two; thrée four ", word: "five", after: ".”" }
}

const original = "A light step,\nand the café’s door."

test "a copy is refused, however it was saved or typeset" {
  body = each(
    original,
    "\u{feff}A light step,\r\nand the café’s door.\r\n",
    "A\u{a0}light\rstep, and  the\tcafe\u{301}'s door.",
    "“A LIGHT STEP; and the ca\u{ad}fé’s door”",
  )

  expect check_new([text_of("Another"), text_of(original)], text_of(body)) fails Refusal.repeats(
    "Emma"
  )
}

test "a text that differs by a word, an accent or its order is new" {
  body = each(
    "A light step, and the café’s gate.",
    "A light step, and the cafe’s door.",
    "A light step, and the café’s",
    "A light step, and the café’s door opened.",
    "A light door, and the café’s step.",
  )

  expect check_new([text_of(original)], text_of(body)) succeeds
}

fn trimmed(text: Indexed, position: Size, matter: Matter) -> Frozen<Indexed> {
  index(Source { ..text.source, trim: text.trim_at(position, matter) })
}

test "a trim cuts right up to its word, and leaves the other end's punctuation" {
  text = text_of("“One, (two); thrée’s four.”")
  expect trimmed(text, 1, :front).passage(1, 9)
    == Passage { before: "two); ", word: "thrée’s", after: " four.”" }
  expect trimmed(text, 1, :back).passage(0, 9)
    == Passage { before: "“", word: "One", after: ", (two" }
  expect trimmed(trimmed(text, 2, :back), 2, :front).passage(0, 9)
    == Passage { before: "", word: "thrée’s", after: "" }
}

test "a copy is judged by the words that are left" {
  edition = text_of("Preface. {original}")
  left = trimmed(edition, 1, :front)
  expect check_new([left], text_of(original)) fails Refusal.repeats("Emma")
  expect check_new([left], edition) succeeds
  expect find_copy([text_of(original), left]) == (0, 1)
}

const pieces: [Str] = ["light", "É", "水", "𐌰", "\u{301}", "’", "\u{ad}", "-", " ", ". ", "\r\n"]

// The plain text is cut as the ticket says, with nothing kept of what went.
test "a trimmed text is like one that only ever had what's left" (
  picks: List<u8>,
  cuts: List<(u8, Matter)>,
) {
  var text = text_of("“A {picks.map(it => pieces[Int(it) % pieces.size]).join("")} z.”")
  var plain = copy text
  for (pick, matter) in cuts {
    position = Int(pick) % text.words.size
    (body, word) = (plain.source.body, plain.words[position])
    plain = text_of(match matter {
      :front => words.between(body, word.start, body.size)
      :back => words.between(body, 0, word.end)
    })

    expect text.count_beyond(position, matter) == text.words.size - plain.words.size
    text = trimmed(text, position, matter)
    expect text.words.map(it => it.form) == plain.words.map(it => it.form)
    for at in 0..text.words.size { expect text.passage(at, 2) == plain.passage(at, 2) }
  }
}
