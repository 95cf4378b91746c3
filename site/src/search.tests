import ./corpus { Source }

fn hits_of(typed: Str, bodies: [Str]) -> List<(Size, Size)> {
  texts = bodies.map(body => corpus.index(Source { id: body, title: "", body }))
  find(texts, parse(typed)).map(hit => (hit.text, hit.word))
}

test "a search finds whole words, in any case, in every text" {
  expect hits_of(" Light ", ["Light, delight, lights, light", "none", "LIGHT's LIGHT"])
    == [(0, 0), (0, 3), (2, 1)]
}

test "a word that fits two patterns is found once" {
  expect hits_of("light, lit,, li*", ["lit a light"]) == [(0, 0), (0, 2)]
}

test "a star stands for any letters, or none" {
  text = "light lights delight slightly lit"
  expect hits_of("light*", [text]) == [(0, 0), (0, 1)]
  expect hits_of("*light", [text]) == [(0, 0), (0, 2)]
  expect hits_of("*light**", [text]) == [(0, 0), (0, 1), (0, 2), (0, 3)]
  expect hits_of("l*t", [text]) == [(0, 0), (0, 4)]
  expect hits_of("lit*it", [text]) == []
}

expect parse("“light.”") == parse("light")
expect parse(" , ") fails QueryProblem.blank
expect parse("the light") fails QueryProblem.not_one_word("the light")
expect parse("lamp, lamp-light") fails QueryProblem.not_one_word("lamp-light")
expect parse("?") fails QueryProblem.not_one_word("?")
