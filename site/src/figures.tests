expect of(Rate { hits: 1, words: 3_000_000 }) == "0.00033"
expect of(Rate { hits: 1, words: 10_000 }) == "0.10"
expect of(Rate { hits: 2, words: 3 }) == "666.67"

// These are exactly 1.005 and 1.015, which a float would round down.
expect of(Rate { hits: 201, words: 200_000 }) == "1.01"
expect of(Rate { hits: 203, words: 200_000 }) == "1.02"

test "a figure is the rate that its gauge is drawn from" (hits: u16, other_words: u32) {
  rate = Rate { hits, words: Size(hits) + other_words }
  exact = rate.per_thousand() else return
  shown = of(rate).to_float() else panic("a figure isn't a number")
  expect (shown - exact).abs() <= min(0.00501, exact / 20.0)
}
