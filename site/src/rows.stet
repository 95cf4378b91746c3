// One row of the concordance for each hit.
import fields
import ./corpus { Corpus, Indexed, Passage }
import ./labels { Labels }
import ./search { Hit, Query }
import ./words

// The number of words that a row has on each side.
pub const reach = 10

// A row takes about 2 KB, and a tab crashes at a few gigabytes.
pub const max_rows = 250_000

// The table can't filter for a blank, so it filters by a sense or an author's key with this mark
// in front.
pub const tag_mark = "#"

// The words that rows can be sorted by. Each case's name is also that of a field of Row.
pub table Neighbor | offset: Int | label: Str {
  left3            | -3          | "third word before"
  left2            | -2          | "second word before"
  left1            | -1          | "word before"
  form             | 0           | "word itself"
  right1           | 1           | "word after"
  right2           | 2           | "second word after"
  right3           | 3           | "third word after"
}

// `id` is the occurrence's. A neighbor is "" if it would be outside the text.
pub data Row {
  id: Text,
  hit: Hit,
  source_id: Text,
  title: Text,
  author: Text?,
  author_tag: Text,
  line: Passage,
  left3: Text,
  left2: Text,
  left1: Text,
  form: Text,
  right1: Text,
  right2: Text,
  right3: Text,
  sense: Text = "",
  note: Text = "",
  sense_tag: Text = tag_mark,
}

pub Row is fields.Fields

pub fn Row.place(self) -> Text { "word {@hit.word + 1} of {@title}" }

pub fn author_tag(key: Text?) -> Text { "{tag_mark}{key else ""}" }

pub data TooMany { hits: Size }

pub fn find(texts: Corpus, query: Query) -> List<Row> fails TooMany {
  claim fails == (search.find(texts, query).size > max_rows)
  claim fails or result.size <= max_rows
  claim fails or result.map(row => row.hit) == search.find(texts, query)
  claim fails or every row in result {
    hit = row.hit
    hit.text < texts.size and hit.word < texts[hit.text].words.size and row == of_hit(texts, hit)
  }

  // No two rows share a label, or count as one in a bulk label.
  claim if succeeds and texts.all_distinct(text => text.source.id) {
    result.all_distinct(row => row.id)
  }

  hits = search.find(texts, query)
  if hits.size > max_rows { fail TooMany { hits: hits.size } }
  found = hits.map(hit => of_hit(texts, hit))
  prove every later in 0..hits.size {
    every earlier in 0..later {
      not texts.all_distinct(text => text.source.id) or found[earlier].id != found[later].id
    }
  } by {
    hits_are_in_different_places(texts, hits[earlier], hits[later])
  }

  found
}

proof fn hits_are_in_different_places(texts: Corpus, a: Hit, b: Hit) {
  require a.text < texts.size and a.word < texts[a.text].words.size
  require b.text < texts.size and b.word < texts[b.text].words.size
  claim if a != b and texts.all_distinct(text => text.source.id) {
    texts[a.text].source.id != texts[b.text].source.id
      or texts[a.text].words[a.word].start != texts[b.text].words[b.word].start
  }
}

fn of_hit(texts: Corpus, hit: Hit) -> Row {
  require hit.text < texts.size and hit.word < texts[hit.text].words.size

  // A row's id comes from its place in its text, and from nothing about the search.
  claim result.id
    == corpus.occurrence_id(texts[hit.text].source.id, texts[hit.text].words[hit.word].start)
  claim result.hit == hit
  claim result.author == texts[hit.text].source.author

  // The words that a row is grouped by are next to it, in its own text.
  spec own = texts[hit.text].words
  claim if hit.word > 0 { result.left1 == own[hit.word - 1].form } else { result.left1 == "" }
  claim if hit.word + 1 < own.size {
    result.right1 == own[hit.word + 1].form
  } else {
    result.right1 == ""
  }

  text = texts[hit.text]
  line = text.passage(hit.word, reach)
  Row {
    id: corpus.occurrence_id(text.source.id, text.words[hit.word].start),
    hit,
    source_id: text.source.id,
    title: text.source.title,
    author: text.source.author,
    author_tag: author_tag(text.author_key),
    line: Passage {
      before: on_one_line(line.before),
      word: line.word,
      after: on_one_line(line.after),
    },
    left3: form_at(text, hit.word - 3),
    left2: form_at(text, hit.word - 2),
    left1: form_at(text, hit.word - 1),
    form: form_at(text, hit.word),
    right1: form_at(text, hit.word + 1),
    right2: form_at(text, hit.word + 2),
    right3: form_at(text, hit.word + 3),
  }
}

pub fn labeled(rows: [Row], all: Labels) -> List<Row> {
  claim result.size == rows.size
  claim every i, row in rows {
    label = labels.label_of(all, row.id)
    result[i]
      == Row { ..row, sense: label.sense, note: label.note, sense_tag: "{tag_mark}{label.sense}" }
  }

  rows.map(row => {
    label = labels.label_of(all, row.id)
    Row { ..row, sense: label.sense, note: label.note, sense_tag: "{tag_mark}{label.sense}" }
  })
}

fn form_at(text: Indexed, position: Int) -> Text { text.words.get(position)?.form else "" }

// Each run of spaces and line breaks becomes one space.
pub fn on_one_line(text: Str) -> Text {
  var line = "", follows_space = false
  for c in text.chars {
    if not c.is_space() { line.push_char(c) } else if not follows_space { line.push(' ') }
    follows_space = c.is_space()
  }

  line
}

// Rows that tie on this neighbor go by the others on its side, from the word outward.
pub fn Neighbor.with_tiebreaks(self) -> List<Neighbor> {
  side: List<Neighbor> = if @offset < 0 {
    [:left1, :left2, :left3]
  } else {
    [:right1, :right2, :right3]
  }

  [self] + side.filter(other => other != self)
}

// Cuts one side of a line round the word that's `offset` words from the middle, if it has one.
pub fn mark(side: Str, offset: Int) -> Passage? {
  found = words.split(side)
  word = try found.get(if offset < 0 { found.size + offset } else { offset - 1 })
  Passage {
    before: words.between(side, 0, word.start),
    word: words.between(side, word.start, word.end),
    after: words.between(side, word.end, side.size),
  }
}
