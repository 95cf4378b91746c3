// Reading what's typed in the search box, and finding every occurrence of it.
import ./corpus { Corpus }
import ./words

// A word matches if it fits any of the patterns. Each is kept as the pieces between its stars, so
// "light*" is ["light", ""].
pub data Query { patterns: List<List<Text>> }

pub type QueryProblem = blank | not_one_word(Text)

// `text` is a position in the corpus, and `word` is a position in that text.
pub data Hit { text: Size, word: Size }

// Reads words with commas between them, in which a star stands for any letters.
pub fn parse(typed: Str) -> Query fails QueryProblem {
  var patterns = List<List<Text>>()
  for part in typed.split(',') {
    if not part.is_blank() { patterns.push(parse_pattern(part.trim())) }
  }

  if patterns.is_empty() { fail QueryProblem.blank }
  Query { patterns }
}

pub fn problem_with(typed: Str) -> QueryProblem? {
  _ = parse(typed) catch problem { return problem }
  none
}

fn parse_pattern(term: Str) -> List<Text> fails QueryProblem {
  // With a letter for each star, the term is split just as a text would be.
  [word] = words.split(term.replace("*", "x")) else fail QueryProblem.not_one_word(term)
  pieces = words.between(term, word.start, word.end).split('*').list()
  pieces.map(piece => words.key_of(words.form_of(piece)))
}

fn fits(key: Str, pieces: [Text]) -> Bool {
  if pieces.size == 1 { return key == pieces[0] }
  var rest = key.strip_prefix(pieces[0]) else return false
  for piece in pieces[1..pieces.size - 1] {
    if not piece.is_empty() { rest = rest.cut_text(piece).1 else return false }
  }

  rest.ends_with(pieces[pieces.size - 1])
}

pub fn Query.matches(self, key: Str) -> Bool { @patterns.any(pieces => fits(key, pieces)) }

spec fn is_hit(texts: Corpus, query: Query, hit: Hit) -> Bool {
  hit.text < texts.size
    and hit.word < texts[hit.text].words.size
    and query.matches(texts[hit.text].words[hit.word].key)
}

pub fn find(texts: Corpus, query: Query) -> List<Hit> {
  claim every hit: Hit { result.has(hit) == is_hit(texts, query, hit) }

  // They're in reading order, so none comes twice.
  claim every i in 1..result.size {
    (result[i - 1].text, result[i - 1].word) < (result[i].text, result[i].word)
  }

  var hits = List<Hit>()
  for text, indexed in texts {
    for word, found in indexed.words {
      if query.matches(found.key) { hits.push(Hit { text, word }) }
    }
  }

  hits
}
