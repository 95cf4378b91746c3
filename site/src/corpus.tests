test "a passage has whole words, and stops at the ends of its text" {
  text = index(Source { id: "a", title: "A", body: "“One, two; thrée four five.”" })
  expect text.passage(2, 1) == Passage { before: "two; ", word: "thrée", after: " four" }
  expect text.passage(0, 1) == Passage { before: "“", word: "One", after: ", two" }
  expect text.passage(4, 9)
    == Passage { before: "“One, two; thrée four ", word: "five", after: ".”" }
}
