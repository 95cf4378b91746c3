import ./words

test "a mark is taken out of the text, and labels the word before it" {
  sample = parse("a", "Title\nA light[pale] light, light[weight|why?].")
  expect sample.source == Source { id: "sample-a", title: "Title", body: "A light light, light." }
  expect sample.labels == [
    ("2@sample-a", Label { sense: "pale" }),
    ("15@sample-a", Label { sense: "weight", note: "why?" }),
  ]
}

test "every sample label is on an occurrence of the sample word" {
  ids = sources.flat_map(source => {
    found = words.split(source.body).filter(it => it.form == word)
    found.map(it => corpus.occurrence_id(source.id, it.start))
  })

  expect first_labels.size > 0 and first_labels.all((id, _) => ids.has(id))
}
