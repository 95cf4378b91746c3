test "a passage has whole words, and stops at the ends of its text" {
  text = index(Source { id: "a", title: "A", body: "“One, two; thrée four five.”" })
  expect text.passage(2, 1) == Passage { before: "two; ", word: "thrée", after: " four" }
  expect text.passage(0, 1) == Passage { before: "“", word: "One", after: ", two" }
  expect text.passage(4, 9)
    == Passage { before: "“One, two; thrée four ", word: "five", after: ".”" }
}

fn text_of(body: Str) -> Frozen<Indexed> { index(Source { id: body, title: "Emma", body }) }

const original = "A light step,\nand the café’s door."

test "a copy is refused, however it was saved or typeset" {
  body = each(
    original,
    "\u{feff}A light step,\r\nand the café’s door.\r\n",
    "A\u{a0}light\rstep, and  the\tcafe\u{301}'s door.",
    "“A LIGHT STEP; and the ca\u{ad}fé’s door”",
  )

  expect check_new([text_of("Another"), text_of(original)], text_of(body)) fails Refusal.repeats(
    "Emma"
  )
}

test "a text that differs by a word, an accent or its order is new" {
  body = each(
    "A light step, and the café’s gate.",
    "A light step, and the cafe’s door.",
    "A light step, and the café’s",
    "A light step, and the café’s door opened.",
    "A light door, and the café’s step.",
  )

  expect check_new([text_of(original)], text_of(body)) succeeds
}
