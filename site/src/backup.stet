// The file that holds all of the reader's work, and what makes one sound.
import json { Json }
import ./corpus { Corpus, Indexed, Source }
import ./labels { Labels }

// `texts` are her own, in order. They keep their ids, so each label stays on its occurrence.
pub data Work { texts: List<Source>, set_aside: List<Text>, labels: Labels }
pub Work is Json

// The field's name marks a file as a backup, even if it's cut short.
data Contents { concordance_backup: Work }
Contents is Json { is_saved = true }

pub table Flaw | reason: Str {
  empty        | "is empty"
  not_a_backup | "isn’t a backup from this page"
  damaged      | "is cut short or damaged"
  repeated_id  | "lists a text twice"
  stray_tick   | "unticks a text that it doesn’t have"
  stray_label  | "has a label on no word"
  stray_trim   | "starts or ends a text at no word"
}

pub fn is_marked(text: Str) -> Bool {
  text.trim().starts_with("\{") and text.contains(`"concordance_backup"`)
}

spec fn is_on_a_word(id: Text, shelf: [Frozen<Indexed>]) -> Bool {
  any text in shelf {
    any word in text.words { id == corpus.occurrence_id(text.source.id, word.start) }
  }
}

spec fn names_a_text(id: Text, shelf: [Frozen<Indexed>]) -> Bool {
  any text in shelf { text.source.id == id }
}

spec fn fits(work: Work, shelf: [Frozen<Indexed>]) -> Bool {
  every id in work.set_aside { names_a_text(id, shelf) }
    and every id, _ in work.labels { is_on_a_word(id, shelf) }
}

// A trim names the text's own first or last word.
spec fn is_trimmed_at_words(text: Indexed) -> Bool {
  trim = text.source.trim else return true
  (trim.first is none or trim.first == text.words.first()?.start)
    and (trim.last is none or trim.last == text.words.last()?.start)
}

// A Set of every occurrence would be too large, since a browser's holds only 2^24 items.
fn labeled_words(shelf: Corpus, all: Labels) -> Set<Text> {
  claim every id: Text { result.has(id) == (all.has(id) and is_on_a_word(id, shelf)) }

  var found = Set<Text>()
  for at, text in shelf {
    invariant every id: Text {
      found.has(id) == (all.has(id) and is_on_a_word(id, shelf[..at]))
    }

    for position, word in text.words {
      invariant every id: Text {
        is_in_text = any done in text.words[..position] {
          id == corpus.occurrence_id(text.source.id, done.start)
        }

        found.has(id) == (all.has(id) and (is_in_text or is_on_a_word(id, shelf[..at])))
      }

      occurrence = corpus.occurrence_id(text.source.id, word.start)
      if all.has(occurrence) { found.add(occurrence) }
    }
  }

  found
}

// A label or a tick can outlive its text, as when only one of them could be saved, and a label
// outlives a word that's cut. Those are left out, since `read` would refuse them.
pub fn gather(own: Corpus, samples: Corpus, set_aside: [Text], all: Labels) -> Work {
  claim result.texts == own.map(text => text.source)
  claim fits(result, own + samples)

  // Nothing that she could see is lost, changed or added.
  claim every id: Text {
    if is_on_a_word(id, own + samples) { result.labels.get(id) == all.get(id) }
  }

  claim every id: Text {
    if names_a_text(id, own + samples) { result.set_aside.has(id) == set_aside.has(id) }
  }

  shelf = own + samples
  occurrences = labeled_words(shelf, all)
  Work {
    texts: own.map(text => text.source),
    set_aside: set_aside.filter(id => shelf.any(text => text.source.id == id)),
    labels: all.filter((id, _) => occurrences.has(id)),
  }
}

pub fn write(work: Work) -> Text {
  claim json.spells(result, Contents { concordance_backup: work })

  json.encode(Contents { concordance_backup: work })
}

pub fn read(text: Str, samples: Corpus) -> Work fails Flaw {
  claim if succeeds { check(result, _) returned _ }
  claim every written: Work {
    if succeeds and json.spells(text, Contents { concordance_backup: written }) {
      result == written
    }
  }

  if text.is_blank() { fail Flaw.empty }
  if not is_marked(text) { fail Flaw.not_a_backup }
  contents = json.decode_strict<Contents>(text) catch _ { fail Flaw.damaged }
  work = contents.concordance_backup
  check(work, work.texts.map(source => corpus.index(source)) + samples)
  work
}

fn check(work: Work, shelf: Corpus) fails Flaw {
  claim succeeds
    == (shelf.all_distinct(text => text.source.id)
      and fits(work, shelf)
      and every text in shelf { is_trimmed_at_words(text) })

  ids = Set.of(shelf.map(text => text.source.id))
  if ids.size < shelf.size { fail Flaw.repeated_id }
  if not work.set_aside.all(id => ids.has(id)) { fail Flaw.stray_tick }
  if shelf.any(text => has_stray_trim(text)) { fail Flaw.stray_trim }
  occurrences = labeled_words(shelf, work.labels)
  if not work.labels.all((id, _) => occurrences.has(id)) { fail Flaw.stray_label }
}

fn has_stray_trim(text: Indexed) -> Bool {
  trim = text.source.trim else return false
  (trim.first is some(first) and text.words.first()?.start != first)
    or (trim.last is some(last) and text.words.last()?.start != last)
}
