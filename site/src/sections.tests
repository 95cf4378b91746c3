import ./corpus { Source }
import ./helpers { rows_in, texts_of }
import ./search

fn by_word_before(matching: [Size]) -> List<Section> {
  bodies = ["Light, red light", "no such word here", "a light, red light, red light"]
  among = contributors.gather(texts_of(bodies), :text)
  arrange(rows_in(bodies), matching, :before, among, Set<Text>())
}

test "the largest group comes first, and its rows keep their order" {
  sections = by_word_before([4, 3, 2, 1, 0])
  expect sections.map(it => it.group.label) == ["red", "a", "Start of a text"]
  expect sections[0].group.positions == [4, 3, 1]
  expect sections[0].look.spread.map(it => it.hits) == [1, 0, 2]
  expect sections[0].look.whole == Rate { hits: 3, words: 13 }
  expect sections[0].look.without == Rate { hits: 1, words: 7 }
}

test "a filter hides rows and empty groups, and changes no figure" {
  filtered = by_word_before([1])
  expect filtered.size == 1 and filtered[0].group.positions == [1]
  expect filtered[0].look == by_word_before([0, 1, 2, 3, 4])[0].look
  expect by_word_before([]) == []
}

type Writer = nobody | ames | capital_ames | bell
data Work { writer: Writer, hits: u8, other_words: u8 }

fn Work.source(self) -> Source {
  author: Text? = match @writer {
    :nobody => none
    :ames => "Ames"
    :capital_ames => "A MES"
    :bell => "Bell"
  }

  body = "so {"light ".repeat(@hits % 4)}{"dark ".repeat(@other_words % 3)}"
  Source { id: "", title: "Ames", body, author }
}

fn looks_at(sources: [Source], unit: contributors.Unit) -> List<SecondLook> {
  texts = sources.map(source => corpus.index(source))
  found = rows.find(texts, search.parse("light"))
  every_row: List<Size> = List.filled_by(found.size, at => at)
  arrange(found, every_row, :before, contributors.gather(texts, unit), Set()).map(it => it.look)
}

test "an author's figures are those of one text that joined their works" (works: List<Work>) {
  var joined = List<Source>(), places = Map<Bool, Size>()
  for work in works {
    place = if work.writer == :nobody {
      joined.size
    } else {
      places.get_or_insert(work.writer == :bell, joined.size)
    }

    if place == joined.size { joined.push(Source { id: "", title: "", body: "" }) }
    joined[place].body.add(work.source().body)
  }

  expect looks_at(works.map(work => work.source()), :author) == looks_at(joined, :text)
}
