import ./figures

// Each pair is a contributor's hits and words.
fn look_at(pairs: [(Size, Size)]) -> SecondLook {
  second_look(pairs.map(((hits, words)) => Rate { hits, words }))
}

test "leaving a text out takes away its words as well as its hits" {
  look = look_at([(1, 1500), (9, 500), (2, 2000)])
  expect look.biggest == 1
  expect figures.of(look.whole) == "3.00"
  expect look.without == Rate { hits: 3, words: 3500 }
  expect figures.of(look.without) == "0.86"
}

test "a text with no hits still counts for its words" {
  look = look_at([(4, 1000), (0, 3000)])
  expect (figures.of(look.whole), figures.of(look.without)) == ("1.00", "0.00")
  expect look.contributors_with_hits() == 1
}

test "the biggest contributor has the most hits, so the rate can rise without it" {
  look = look_at([(4, 100), (6, 9900)])
  expect (figures.of(look.whole), figures.of(look.without)) == ("1.00", "40.00")
}

test "in a tie the shorter text is left out, and then the earlier" {
  expect look_at([(3, 900), (3, 100), (3, 100)]).biggest == 1
}

test "with only one text there's no second rate" {
  look = look_at([(7, 100)])
  expect figures.of(look.without) == "—"
  expect look.verdict() == :nothing_to_compare
}

expect look_at([(4, 100), (0, 100)]).verdict() == :too_few
expect look_at([(5, 100), (0, 100)]).verdict() == :mostly_one
expect look_at([(3, 100), (3, 100)]).verdict() == :shared
expect look_at([(9, 900), (1, 100)]).verdict() == :leans
expect look_at([(6, 100), (2, 100)]).verdict() == :leans
expect look_at([(7, 100), (2, 100)]).verdict() == :mostly_one
