test "neighbors share a bar only past 60, and in a tie it's the biggest contributor's" {
  var spread = List.filled(60, Rate { hits: 0, words: 9 })
  expect bars(spread)[59] == Bar { from: 59, to: 60, tallest: 59 }
  spread[59].hits = 3
  spread.push(Rate { hits: 3, words: 5 })
  expect bars(spread)[58..]
    == [Bar { from: 58, to: 59, tallest: 58 }, Bar { from: 59, to: 61, tallest: 60 }]
}
