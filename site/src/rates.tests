// Each pair is a text's hits and its words.
fn look_at(texts: [(Size, Size)]) -> SecondLook {
  second_look(texts.map(((hits, words)) => Rate { hits, words }))
}

test "leaving a text out takes away its words as well as its hits" {
  look = look_at([(1, 1500), (9, 500), (2, 2000)])
  expect look.biggest == 1
  expect look.whole.figure() == "3.00"
  expect look.without == Rate { hits: 3, words: 3500 }
  expect look.without.figure() == "0.86"
}

test "a text with no hits still counts for its words" {
  look = look_at([(4, 1000), (0, 3000)])
  expect (look.whole.figure(), look.without.figure()) == ("1.00", "0.00")
  expect look.texts_with_hits() == 1
}

test "the biggest contributor has the most hits, so the rate can rise without it" {
  look = look_at([(4, 100), (6, 9900)])
  expect (look.whole.figure(), look.without.figure()) == ("1.00", "40.00")
}

test "in a tie the shorter text is left out, and then the earlier" {
  expect look_at([(3, 900), (3, 100), (3, 100)]).biggest == 1
}

test "with only one text there's no second rate" {
  look = look_at([(7, 100)])
  expect look.without.figure() == "—"
  expect look.verdict() == :nothing_to_compare
}

expect look_at([(4, 100), (0, 100)]).verdict() == :too_few
expect look_at([(5, 100), (0, 100)]).verdict() == :one_text
expect look_at([(3, 100), (3, 100)]).verdict() == :shared
expect look_at([(9, 900), (1, 100)]).verdict() == :leans
expect look_at([(6, 100), (2, 100)]).verdict() == :leans
expect look_at([(7, 100), (2, 100)]).verdict() == :one_text

expect Rate { hits: 1, words: 3_000_000 }.figure() == "0.00033"
expect Rate { hits: 1, words: 10_000 }.figure() == "0.10"
expect Rate { hits: 2, words: 3 }.figure() == "666.67"

// These are exactly 1.005 and 1.015, which a float would round down.
expect Rate { hits: 201, words: 200_000 }.figure() == "1.01"
expect Rate { hits: 203, words: 200_000 }.figure() == "1.02"

test "a figure is the rate that its gauge is drawn from" (hits: u16, other_words: u32) {
  rate = Rate { hits, words: Size(hits) + other_words }
  exact = rate.per_thousand() else return
  shown = rate.figure().to_float() else panic("a figure isn't a number")
  expect (shown - exact).abs() <= min(0.00501, exact / 20.0)
}

test "neighbors share a bar only past 60, and in a tie it's the biggest contributor's" {
  var spread = List.filled(60, Rate { hits: 0, words: 9 })
  expect bars(spread)[59] == Bar { from: 59, to: 60, tallest: 59 }
  spread[59].hits = 3
  spread.push(Rate { hits: 3, words: 5 })
  expect bars(spread)[58..]
    == [Bar { from: 58, to: 59, tallest: 58 }, Bar { from: 59, to: 61, tallest: 60 }]
}
