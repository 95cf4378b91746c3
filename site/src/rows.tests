import ./helpers { rows_in }

test "neighbors reach across punctuation, but never into another text" {
  found = rows_in(["Zero one Two. Three, light", "LIGHT! Four five six seven"])
  expect found.map(row => [row.left3, row.left2, row.left1].join("/")) == ["one/two/three", "//"]
  expect found.map(row => [row.right1, row.right2, row.right3].join("/")) == ["//", "four/five/six"]
}

test "a line keeps the text's spelling, and loses its line breaks" {
  expect rows_in(["A\r\n\r\nLight,\tthen"])[0].line
    == Passage { before: "A ", word: "Light", after: ", then" }
}

expect mark("one two, three ", -2) == Passage { before: "one ", word: "two", after: ", three " }
expect mark(". One two", 1) == Passage { before: ". ", word: "One", after: " two" }
expect mark("one ", -2) is none and mark(".", 1) is none
expect Neighbor.left2.with_tiebreaks() == [:left2, :left1, :left3]
