// Who a group's hits are counted to, and so what a second look can leave out: an author or a text.
import json { Json }
import ./corpus { Corpus, Indexed }

pub table Unit | label: Str | noun: Str | plural: Str {
  author       | "Author"   | "author"  | "authors"
  text         | "Text"     | "text"    | "texts"
}

pub Unit is Json

// An author with the words of all their texts, or a text that stands alone.
pub data Contributor { name: Text, words: Size }

// `all` is in the order of their first texts, and `of_text` has each text's position in it.
pub type Contributors { pub readonly all: List<Contributor>, pub readonly of_text: List<Size> }
  claim every position in @of_text { position < @all.size }

// Titles play no part, and a text with no author goes with no other.
spec fn go_together(texts: [Frozen<Indexed>], unit: Unit, a: Int, b: Int) -> Bool {
  a == b or (unit == :author and texts[a].author_key is some(key) and texts[b].author_key == key)
}

// The words in all the texts that belong to the contributor at `position`.
spec fn words_of(position: Int, texts: [Frozen<Indexed>], of_text: [Size]) -> Int {
  require of_text.size <= texts.size
  decreases of_text.size

  last = of_text.size - 1
  if last < 0 { return 0 }
  words_of(position, texts, of_text[..last])
    + if of_text[last] == position { texts[last].words.size } else { 0 }
}

pub fn gather(texts: Corpus, unit: Unit) -> Contributors {
  claim result.of_text.size == texts.size
  claim every a in 0..texts.size {
    every b in 0..texts.size {
      (result.of_text[a] == result.of_text[b]) == go_together(texts, unit, a, b)
    }
  }

  // Each has the words of all its texts, so none is lost or counted twice.
  claim every position, it in result.all { it.words == words_of(position, texts, result.of_text) }
  claim result.all.sum(it => it.words) == texts.sum(text => text.words.size)

  // Each has a text, and comes in the order of its first one, which gives it its name.
  claim every position in 0..result.all.size { result.of_text.has(position) }
  claim every at, position in result.of_text {
    if not result.of_text[..at].has(position) {
      source = texts[at].source
      name = result.all[position].name
      (unit != :text or name == source.title)
        and (unit != :author or name == (source.author else "{source.title} (no author)"))
        and every earlier in result.of_text[..at] { earlier < position }
    }
  }

  var all = List<Contributor>(), of_text = List<Size>()
  for at, text in texts {
    invariant of_text.size == at and every position in of_text { position < all.size }
    invariant every a in 0..at {
      every b in 0..at { (of_text[a] == of_text[b]) == go_together(texts, unit, a, b) }
    }

    if unit == :author and texts[..at].find_where(it => share_an_author(it, text)) is some(first) {
      all[of_text[first]].words += text.words.size
      of_text.push(of_text[first])
    } else {
      of_text.push(all.size)
      all.push(Contributor { name: name_for(text, unit), words: text.words.size })
    }
  }

  Contributors { all, of_text }
}

fn share_an_author(a: Indexed, b: Indexed) -> Bool {
  a.author_key is not none and a.author_key == b.author_key
}

fn name_for(first: Indexed, unit: Unit) -> Text {
  match unit {
    :author => first.source.author else "{first.source.title} (no author)"
    :text => first.source.title
  }
}
