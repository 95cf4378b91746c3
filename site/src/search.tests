import unicode
import ./helpers { texts_of }

fn hits_of(typed: Str, bodies: [Str]) -> List<(Size, Size)> {
  find(texts_of(bodies), parse(typed)).map(hit => (hit.text, hit.word))
}

test "a search finds whole words, in any case, in every text" {
  expect hits_of(" Light ", ["Light, delight, lights, light", "none", "LIGHT's LIGHT"])
    == [(0, 0), (0, 3), (2, 1)]
}

test "a word that fits two patterns is found once" {
  expect hits_of("light, lit,, li*", ["lit a light"]) == [(0, 0), (0, 2)]
}

test "a star stands for any letters, or none" {
  text = "light lights delight slightly lit"
  expect hits_of("light*", [text]) == [(0, 0), (0, 1)]
  expect hits_of("*light", [text]) == [(0, 0), (0, 2)]
  expect hits_of("*light**", [text]) == [(0, 0), (0, 1), (0, 2), (0, 3)]
  expect hits_of("l*t", [text]) == [(0, 0), (0, 4)]
  expect hits_of("lit*it", [text]) == []
}

expect parse("“light.”") == parse("light")
expect parse(" , ") fails QueryProblem.blank
expect parse("the light") fails QueryProblem.not_one_word("the light")
expect parse("lamp, lamp-light") fails QueryProblem.not_one_word("lamp-light")
expect parse("?") fails QueryProblem.not_one_word("?")

test "a star finds a word whose small letters depend on their place" {
  expect hits_of(each("ΛΟΓΟΣ*", "λογος*", "λογοσ*"), ["ΛΟΓΟΣΤΙ λογος ΛΟΓΟΙ"]) == [(0, 0), (0, 1)]
  expect hits_of(each("*Σ", "*ς", "*σ"), ["ΛΟΓΟΣΤΙ λογος ΛΟΓΟΣ"]) == [(0, 1), (0, 2)]
}

test "ß is found by its capitals, and İ by its small letter" {
  expect hits_of(each("straß*", "STRASS*"), ["STRASSE Straßen Strand"]) == [(0, 0), (0, 1)]
  expect hits_of("ist*", ["İSTANBUL"]) == [(0, 0)]
}

test "a Turkish word with ı is found in capitals, and by them" {
  expect hits_of(each("ışık", "Işık", "IŞIK", "ış*"), ["ışık Işık IŞIK İŞİ"])
    == [(0, 0), (0, 1), (0, 2)]
  expect hits_of("kır", ["kir KİR KI\u{307}R KIR"]) == [(0, 3)]
}

test "accents still count beside a star, and so does the dot on an i" {
  expect hits_of("cafe*, kır*, *ᾳ", ["cafés cafes kir kır χώρᾳ χώραι"]) == [(0, 1), (0, 3), (0, 4)]
}

test "every letter that has another case is found by it, wherever the star is" {
  for pair in unicode.case_pairs().chunks(2) {
    (typed, written) = (Char(pair[0]), Char(pair[1]))
    if not unicode.is_letter(typed) or not unicode.is_letter(written) { continue }
    text = "α{written} α{written}α {written}α {written}"
    expect hits_of("α{typed}*", [text]).has((0, 0)) and hits_of("α{typed}*", [text]).has((0, 1))
    expect hits_of("*{typed}", [text]).has((0, 0)) and hits_of("*{typed}", [text]).has((0, 3))
    expect hits_of("*{typed}*", [text]).size == 4
  }
}

test "every small letter finds its capital, and is found by it" {
  for code in 0..0x20000 {
    small = Char.of(code) else continue
    capital = unicode.upper_char(small)
    if capital == small or not unicode.is_letter(small) { continue }
    for typed in [small, capital] { expect hits_of("{typed}", ["{small} {capital}"]).size == 2 }
  }
}

// Each letter has three spellings. There are few letters, so that drawn words often match.
table Letter | spellings: Str {
  sigma      | "σ Σ ς"
  e          | "e E ｅ"
  e_acute    | "é É e\u{301}"
  omega      | "\u{1ff6} Ω\u{342} ω\u{342}"
  ya         | "я Я я"
  water      | "水 水 水"
}

type Spelling = small | capital | other
type Symbol = star | letter(Letter, Spelling)
type Term = List<Symbol> where 1 <= it.size <= 5

fn Letter.spelled(self, spelling: Spelling) -> Text { @spellings.words().list()[Int(spelling)] }

// Tries every number of letters for each star.
fn fits_slowly(word: [Letter], term: [Symbol]) -> Bool {
  match term.first() {
    none => word.is_empty()
    some(:star) => fits_slowly(word, term[1..]) or (word.size > 0 and fits_slowly(word[1..], term))
    some(:letter(letter, _)) => word.first() == letter and fits_slowly(word[1..], term[1..])
  }
}

fn words_of_size(size: Int) -> List<List<Letter>> {
  if size == 0 { return [[]] }
  words_of_size(size - 1).flat_map(word => Letter.all.map(letter => word + [letter]))
}

test "a search agrees with a slow matcher on every short word" (term: Term, written: Spelling) {
  all = [1, 2, 3].flat_map(words_of_size)
  text = all.map(word => word.map(letter => letter.spelled(written)).join("")).join(" ")
  typed = term.map(symbol => match symbol {
    :star => "*"
    :letter(letter, spelling) => letter.spelled(spelling)
  })

  found = hits_of(typed.join(""), [text]).map(((_, position)) => all[position])
  expect found == all.filter(word => fits_slowly(word, term))
}
