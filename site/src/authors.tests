expect tidy(" Mary \u{a0}Ames\t") == "Mary Ames"
expect tidy(each("", " \t", "\u{3000}", "\u{feff}")) is none

test "names that differ only in case or spacing are one author's" {
  (one, other) = each(
    ("Ames", " AMES "),
    ("T. S. Eliot", "t.s.\u{a0} eliot"),
    ("Brontë", "BRONTE\u{308}"),
    ("Strauß", "STRAUSS"),
    ("Ali Işık", "ALİ IŞIK"),
    ("Σεφέρης", "ΣΕΦΈΡΗΣ"),
  )

  expect key_of(one) == key_of(other)
}

test "accents and punctuation count" {
  (one, other) = each(
    ("Brontë", "Bronte"),
    ("T. S. Eliot", "T S Eliot"),
    ("Day-Lewis", "Day Lewis"),
    ("O'Neil", "O’Neil"),
    ("Żak", "Zak"),
  )

  expect key_of(one) != key_of(other)
}

test "every letter that has a capital is one with it" {
  for code in 0..0x20000 {
    small = Char.of(code) else continue
    capital = unicode.upper_char(small)
    if capital != small { expect key_of("a{small}a") == key_of("A{capital}A") }
  }
}
