// Reading what's typed in the search box, and finding every occurrence of it.
import ./corpus { Corpus }
import ./words { Word }

part proofs/search

// A word matches if it fits any of the patterns. Each is kept as the pieces between its stars, so
// "light*" is ["light", ""].
pub data Query { patterns: List<List<Text>> }

pub type QueryProblem = blank | not_one_word(Text)

// `text` is a position in the corpus, and `word` is a position in that text.
pub data Hit { text: Size, word: Size }

// Reads words with commas between them, in which a star stands for any letters.
pub fn parse(typed: Str) -> Query fails QueryProblem {
  var patterns = List<List<Text>>()
  for part in typed.split(',') {
    if not part.is_blank() { patterns.append(parse_term(part.trim())) }
  }

  if patterns.is_empty() { fail QueryProblem.blank }
  Query { patterns }
}

pub fn problem_with(typed: Str) -> QueryProblem? {
  _ = parse(typed) catch problem { return problem }
  none
}

// Returns a pattern for each way that the term can be read.
fn parse_term(term: Str) -> List<List<Text>> fails QueryProblem {
  // With a letter for each star, the term is split just as a text would be.
  [word] = words.split(term.replace("*", "x")) else fail QueryProblem.not_one_word(term)
  pieces = words.between(term, word.start, word.end).split('*').list()
  usual = pieces.map(piece => words.key_of(words.form_of(piece)))
  turkish = pieces.map(piece => words.turkish_key_of(piece))
  if turkish == usual { [usual] } else { [usual, turkish] }
}

// Whether there's any way to lay the pieces along `rest`, in order and without overlapping, so that
// the last one ends it.
spec fn can_lay(rest: [u8], pieces: [Text]) -> Bool {
  decreases pieces.size

  piece = pieces.first() else return false
  if pieces.size == 1 { return rest.ends_with(piece) }
  any at in 0..rest.size + 1 {
    appears_at(rest, piece, at) and can_lay(rest[at + piece.size..], pieces[1..])
  }
}

spec fn is_fit(key: Str, pieces: [Text]) -> Bool {
  first = pieces.first() else return false
  if pieces.size == 1 { return key == first }
  key.starts_with(first) and can_lay(key.bytes[first.size..], pieces[1..])
}

pub proof fn a_star_finds_every_start_and_end(key: Str, typed: Text) {
  claim is_fit(key, [typed, ""]) == key.starts_with(typed)
  claim is_fit(key, ["", typed]) == key.ends_with(typed)
}

fn fits(key: Str, pieces: [Text]) -> Bool {
  claim result == is_fit(key, pieces)

  if pieces.size == 1 { return key == pieces[0] }
  var rest = key.strip_prefix(pieces[0]) else return false
  for at in 1..pieces.size - 1 {
    // The whole word fits exactly when what's left of it fits the pieces that are left.
    invariant is_fit(key, pieces) == can_lay(rest, pieces[at..])

    proof the_first_place_is_best(rest, pieces[at..])
    if not pieces[at].is_empty() { rest = rest.cut_text(pieces[at]).1 else return false }
  }

  rest.ends_with(pieces[pieces.size - 1])
}

spec fn is_match(query: Query, word: Word) -> Bool {
  opaque

  any pieces in query.patterns {
    is_fit(word.key, pieces) or (word.turkish_key is some(key) and is_fit(key, pieces))
  }
}

pub fn Query.matches(self, word: Word) -> Bool {
  claim result == is_match(self, word)

  @patterns.any(pieces => {
    fits(word.key, pieces) or (word.turkish_key is some(key) and fits(key, pieces))
  })
}

spec fn is_hit(texts: Corpus, query: Query, hit: Hit) -> Bool {
  hit.text < texts.size
    and hit.word < texts[hit.text].words.size
    and is_match(query, texts[hit.text].words[hit.word])
}

pub fn find(texts: Corpus, query: Query) -> List<Hit> {
  claim every hit: Hit { result.has(hit) == is_hit(texts, query, hit) }

  // They're in reading order, so none comes twice.
  claim every i in 1..result.size {
    (result[i - 1].text, result[i - 1].word) < (result[i].text, result[i].word)
  }

  claim result.all_distinct(hit => hit)

  var hits = List<Hit>()
  for text, indexed in texts {
    for word, found in indexed.words {
      if query.matches(found) { hits.push(Hit { text, word }) }
    }
  }

  hits
}
