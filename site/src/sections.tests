import ./helpers { rows_in }

fn by_word_before(matching: [Size]) -> List<Section> {
  found = rows_in(["Light, red light", "no such word here", "a light, red light, red light"])
  arrange(found, matching, :before, [3, 4, 6], Set<Text>())
}

test "the largest group comes first, and its rows keep their order" {
  sections = by_word_before([4, 3, 2, 1, 0])
  expect sections.map(it => it.group.label) == ["red", "a", "Start of a text"]
  expect sections[0].group.positions == [4, 3, 1]
  expect sections[0].look.spread.map(it => it.hits) == [1, 0, 2]
  expect sections[0].look.whole == Rate { hits: 3, words: 13 }
  expect sections[0].look.without == Rate { hits: 1, words: 7 }
}

test "a filter hides rows and empty groups, and changes no figure" {
  filtered = by_word_before([1])
  expect filtered.size == 1 and filtered[0].group.positions == [1]
  expect filtered[0].look == by_word_before([0, 1, 2, 3, 4])[0].look
  expect by_word_before([]) == []
}
