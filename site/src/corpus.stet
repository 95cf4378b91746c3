// The texts that are searched, and how one occurrence of a word is named.
import unicode
import ./authors
import ./words { Word }

part proofs/corpus

// The offsets of the first and the last word that are left, at each end that has been cut.
pub data Trim { first: Size? = none, last: Size? = none }

pub table Matter | verb: Str | side: Str {
  front          | "Start"   | "before"
  back           | "End"     | "after"
}

// A text's `body` never changes, even by a trim, and its `id` is never used again. So an occurrence
// is named for good by that id and its offset, whatever is searched for or cut, and whichever other
// texts there are.
pub data Source { id: Text, title: Text, body: Text, author: Text? = none, trim: Trim? = none }

spec fn is_left(word: Word, trim: Trim?) -> Bool {
  cut = trim else return true
  not (cut.first is some(first) and word.start < first)
    and not (cut.last is some(last) and word.start > last)
}

spec fn are_words_of(source: Source, found: [Word]) -> Bool {
  opaque

  found == words.split(source.body).filter(word => is_left(word, source.trim))
}

// `words` has only those that the trim leaves, and everything is counted and shown from them.
pub type Indexed {
  pub readonly source: Source,
  pub readonly words: List<Word>,
  pub readonly author_key: Text?,
}
  claim words.are_in_order(@words)
  claim are_words_of(@source, @words)
  claim @author_key == @source.author.map(name => authors.key_of(name))

// Texts can be long, so they're shared and not copied.
pub type Corpus = List<Frozen<Indexed>>

// A word as it's written, with what comes before and after it.
pub data Passage { before: Text, word: Text, after: Text }

// A browser would go by the first letter, which may belong to a quotation.
pub fn Passage.direction(self) -> Literal {
  letters = "{@before}{@word}{@after}".char_list().filter(unicode.is_letter)
  if 2 * letters.count(is_right_to_left) > letters.size { "rtl" } else { "ltr" }
}

// Unicode keeps these blocks for Hebrew, Arabic and the other scripts that run from the right.
fn is_right_to_left(c: Char) -> Bool {
  Int(c) is 0x590..=0x8ff | 0xfb1d..=0xfdff | 0xfe70..=0xfeff | 0x10800..=0x10fff
    | 0x1e800..=0x1efff
}

pub type Refusal = no_words | repeats(title: Text) | backup

pub fn Refusal.reason(self) -> Text {
  match self {
    :no_words => "has no words in it"
    :repeats(title) => "is already here, as “{title}”"
    :backup => "is a backup, and not a text. To read it back in, close this and press “Restore”"
  }
}

// A copy has the same words in the same order, whatever its line breaks, punctuation and case.
spec fn is_copy(a: Indexed, b: Indexed) -> Bool {
  a.words.size == b.words.size and every at, word in a.words { word.key == b.words[at].key }
}

fn have_same_words(a: Indexed, b: Indexed) -> Bool {
  claim result == is_copy(a, b)

  if a.words.size != b.words.size { return false }
  for at, word in a.words {
    if word.key != b.words[at].key { return false }
  }

  true
}

// A text that was added twice would vouch for its own habits when one copy was left out.
pub fn check_new(texts: Corpus, added: Indexed) fails Refusal {
  claim fails == (added.words.is_empty() or any text in texts { is_copy(text, added) })

  if added.words.is_empty() { fail Refusal.no_words }
  for text in texts {
    if have_same_words(text, added) { fail Refusal.repeats(text.source.title) }
  }
}

// Returns the positions of a text and of a later copy of it. A copy can get past `check_new`: it
// may have been saved by an earlier version of the page, added before the original had loaded, or
// made by a trim.
pub fn find_copy(texts: Corpus) -> (Size, Size)? {
  claim match result {
    some((first, later)) => first < later < texts.size and is_copy(texts[first], texts[later])
    none => every later in 0..texts.size {
      every first in 0..later { not is_copy(texts[first], texts[later]) }
    }
  }

  for later in 0..texts.size {
    for first in 0..later {
      if have_same_words(texts[first], texts[later]) { return (first, later) }
    }
  }

  none
}

// A title that's taken gets a number, as in "Ames (2)".
pub fn free_title(wanted: Str, taken: [Text]) -> Text {
  claim not taken.has(result)
  claim taken.has(wanted) or result == wanted

  var title: Text = wanted, number = 1
  while taken.has(title) {
    number += 1
    title = "{wanted} ({number})"
  }

  title
}

pub fn index(take source: Source) -> Frozen<Indexed> {
  claim result.source == old source

  var found = words.split(source.body)
  if source.trim is some(trim) { found.retain(word => trim.leaves(word)) }
  author_key = source.author.map(name => authors.key_of(name))
  Frozen.of(Indexed { source, words: found, author_key })
}

fn Trim.leaves(self, word: Word) -> Bool {
  (@first else word.start) <= word.start <= (@last else word.start)
}

// How many words are before the one at `position`, or after it.
pub fn Indexed.count_beyond(self, position: Size, matter: Matter) -> Size {
  require position < @words.size

  match matter {
    :front => position
    :back => @words.size - 1 - position
  }
}

// Returns the trim that cuts those words too.
pub fn Indexed.trim_at(self, position: Size, matter: Matter) -> Trim {
  require position < @words.size

  so_far = @source.trim else Trim {}
  match matter {
    :front => Trim { ..so_far, first: @words[position].start }
    :back => Trim { ..so_far, last: @words[position].start }
  }
}

// Nothing calls this. It states the rules about a trim, which takes two calls.
pub fn trim_and_index(text: Indexed, position: Size, matter: Matter) -> Frozen<Indexed> {
  require position < text.words.size

  // The words that are left are the same ones, at the same offsets, so their labels stay on them.
  claim result.words == match matter {
    :front => text.words[position..]
    :back => text.words[..position + 1]
  }

  // She never loses the word that she marked, or more words than she was told.
  claim result.words.has(text.words[position])
  claim text.words.size - result.words.size == text.count_beyond(position, matter)

  trim = text.trim_at(position, matter)
  proof a_narrower_trim_filters_what_was_left(words.split(text.source.body), text.source.trim, trim)
  proof what_is_left_is_a_run(
    text.words,
    trim,
    if matter == :front { position } else { 0 },
    if matter == :front { text.words.size } else { position + 1 },
  )

  index(Source { ..text.source, trim })
}

pub fn occurrence_id(source_id: Str, start: Size) -> Text { "{start}@{source_id}" }

pub fn source_id_of(occurrence: Str) -> Str? { occurrence.cut('@').1 }

pub proof fn occurrences_never_share_an_id(a: Str, a_start: Size, b: Str, b_start: Size) {
  claim source_id_of(occurrence_id(a, a_start)) == a
  claim (occurrence_id(a, a_start) == occurrence_id(b, b_start)) == (a == b and a_start == b_start)
}

// Returns the word at `position`, with up to `reach` words of its own text on each side.
pub fn Indexed.passage(self, position: Size, reach: Size) -> Passage {
  require position < @words.size

  word = @words[position]
  Passage {
    before: words.between(@source.body, @start_of(position - reach), word.start),
    word: words.between(@source.body, word.start, word.end),
    after: words.between(@source.body, word.end, @end_of(position + reach)),
  }
}

// Before the first word, this is the start of the text, or of that word if the front was cut.
fn Indexed.start_of(self, position: Int) -> Size {
  if @words.get(position) is some(word) { return word.start }
  if @source.trim?.first is none { 0 } else { @words[0].start }
}

// After the last word, this is the end of the text, or of that word if the back was cut.
fn Indexed.end_of(self, position: Int) -> Size {
  if @words.get(position) is some(word) { return word.end }
  if @source.trim?.last is none { @source.body.size } else { @words[@words.size - 1].end }
}
