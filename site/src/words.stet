// How a text is split into words. The page explains the same rules in method.stet.
import unicode

const soft_hyphen = "\u{ad}"

// `start` and `end` are byte offsets in the text. Words with the same `form` are the same word, and
// a search can find a word by either of its keys.
pub data Word { start: Size, end: Size, form: Text, key: Text, turkish_key: Text? }

// These hold a word together when there's a letter on each side: the two apostrophes, the soft
// hyphen that comes with text from a PDF, and the invisible joiners of Persian and Hindi.
fn is_joiner(c: Char) -> Bool { c is '\'' | '’' | '\u{ad}' | '\u{200c}' | '\u{200d}' }

// A combining mark, such as an accent, can go on with a word but can't begin one.
fn can_begin_word(c: Char) -> Bool { unicode.is_word_char(c) and unicode.mark_category(c) is none }

// The spelling by which a word is sorted and grouped. Accents count, and case doesn't.
pub fn form_of(spelling: Str) -> Text {
  plain = unicode.nfkc(spelling.replace("’", "'").replace(soft_hyphen, ""))

  // İ would keep its dot as an accent, and some accents join only a small letter, as in ῶ.
  unicode.nfc(unicode.lower(plain.replace("İ", "i")))
}

// The letters by which a form is searched for. Capitals don't tell ς from σ, or ß from ss, and the
// Σ that ends a search may be in the middle of a word.
pub fn key_of(form: Str) -> Text { unicode.fold_simple(form).replace("ß", "ss") }

// In Turkish, I is the capital of ı and not of i. Nothing says which language a text is in, so a
// search tries both readings.
pub fn turkish_key_of(spelling: Str) -> Text {
  key_of(form_of(unicode.nfkc(spelling).replace("I", "ı")))
}

// Returns the text between two offsets, each of which is the edge of a word or of the text.
pub fn between(text: Str, start: Int, end: Int) -> Str {
  text.slice(start, end) else panic("a word's edge is inside a character")
}

pub spec fn are_in_order(found: [Word]) -> Bool {
  every later in 0..found.size {
    every earlier in 0..later { found[earlier].start < found[later].start }
  }
}

pub fn split(text: Str) -> List<Word> {
  claim are_in_order(result)

  var spans = List<(Size, Size)>()
  var is_in_word = false, follows_joiner = false
  for (at, c) in unicode.char_indices(text) {
    if can_begin_word(c) or (is_in_word and unicode.is_word_char(c)) {
      if not is_in_word and not follows_joiner { spans.push((at, at)) }
      spans[spans.size - 1].1 = at + c.utf8_size()
      (is_in_word, follows_joiner) = (true, false)
    } else {
      (is_in_word, follows_joiner) = (false, is_in_word and is_joiner(c))
    }
  }

  spans.map(((start, end)) => {
    spelling = between(text, start, end)
    form = form_of(spelling)
    turkish_key: Text? = if spelling.has('I') { turkish_key_of(spelling) } else { none }
    Word { start, end, form, key: key_of(form), turkish_key }
  })
}
