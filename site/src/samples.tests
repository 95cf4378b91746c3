import codec
import sha256
import ./words

test "a mark is taken out of the text, and labels the word before it" {
  sample = parse("a", "Title\nA light[pale] light, light[weight|why?].")
  expect sample.source == Source { id: "sample-a", title: "Title", body: "A light light, light." }
  expect sample.labels == [
    ("2@sample-a", Label { sense: "pale" }),
    ("15@sample-a", Label { sense: "weight", note: "why?" }),
  ]
}

test "every sample label is on an occurrence of the sample word" {
  ids = sources.flat_map(source => {
    found = words.split(source.body).filter(it => it.form == word)
    found.map(it => corpus.occurrence_id(source.id, it.start))
  })

  expect first_labels.size > 0 and first_labels.all((id, _) => ids.has(id))
}

// Every sample that people may have labeled, with the start of its body's SHA-256. Don't update a
// line to make the test pass: one more comma in a sample detaches every label that comes after it.
const published: [(Str, Str)] = [
  ("sample-1-marsh.txt", "687ea98737833f79"),
  ("sample-2-ferry.txt", "b6e089960e75dd7f"),
  ("sample-3-discourses.txt", "119a228e81463cba"),
  ("sample-4-cookery.txt", "796fbe8709d06ef8"),
  ("sample-5-skerry.txt", "eb4d00ffcd2530fa"),
  ("sample-6-letters.txt", "8d6d18a0ba3ffd6e"),
  ("sample-7-lecture.txt", "bb5b89c967d3ffcd"),
  ("sample-8-courier.txt", "2f746aa57ff549fd"),
]

test "a sample that people may have labeled keeps its id and every byte" {
  expect sources.size == published.size
  for (id, fingerprint) in published {
    body = sources.first_where(source => source.id == id)?.body else ""
    expect (id, codec.hex(sha256.sha256(body)[..8])) == (id, fingerprint)
  }
}
