fn forms(text: Str) -> List<Text> { split(text).map(word => word.form) }

expect forms("") == []
expect forms(" … -- ' ") == []
expect forms("The LIGHT, the light!") == ["the", "light", "the", "light"]
expect forms("lamp-light—at 4.30") == ["lamp", "light", "at", "4", "30"]

test "an apostrophe joins only when it has a letter on each side" {
  expect forms("Don’t, don't") == ["don't", "don't"]
  expect forms("'light' the keepers' 'tis a''b") == ["light", "the", "keepers", "tis", "a", "b"]
}

test "accents count, however they were typed" {
  expect forms("CAFÉ cafe\u{301} cafe") == ["café", "café", "cafe"]
}

test "other alphabets are split too" {
  expect forms("Свет, и свет") == ["свет", "и", "свет"]
  expect forms("ΛΌΓΟΣ λόγος") == ["λόγος", "λόγος"]
  expect forms("می\u{200c}روم").size == 1
}

test "a capital with a dot or an accent is the same word as its small letter" {
  expect forms("İçin ΤΩ\u{342}Ν") == ["için", "τ\u{1ff6}ν"]
}

test "the marks of typesetting don't hide a word" {
  expect forms("day\u{ad}light ﬁre") == ["daylight", "fire"]
}

test "an emoji isn't a word, and doesn't stick to one" {
  expect forms("\u{2600}\u{fe0f}light \u{2764}\u{fe0f}") == ["light"]
}

test "words are in order, and no letter falls between them" (text: Text) {
  var done = 0
  for word in split(text) {
    expect done <= word.start < word.end
    expect not between(text, done, word.start).char_list().any(unicode.is_letter)
    done = word.end
  }

  expect not between(text, done, text.size).char_list().any(unicode.is_letter)
}
