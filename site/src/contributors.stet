// Who a group's hits are counted to, and so what a second look can leave out: an author or a text.
import json { Json }
import ./corpus { Corpus, Indexed }

pub table Unit | label: Str | noun: Str | plural: Str {
  author       | "Author"   | "author"  | "authors"
  text         | "Text"     | "text"    | "texts"
}

pub Unit is Json

// An author with the words of all their texts, or a text that stands alone.
pub data Contributor { name: Text, words: Size }

// `all` is in the order of their first texts, and `of_text` has each text's position in it.
pub type Contributors { pub readonly all: List<Contributor>, pub readonly of_text: List<Size> }
  claim every position in @of_text { position < @all.size }

pub fn gather(texts: Corpus, unit: Unit) -> Contributors {
  var all = List<Contributor>(), of_text = List<Size>()
  for at, text in texts {
    if unit == :author and texts[..at].find_where(it => share_an_author(it, text)) is some(first) {
      all[of_text[first]].words += text.words.size
      of_text.push(of_text[first])
    } else {
      of_text.push(all.size)
      all.push(Contributor { name: name_for(text, unit), words: text.words.size })
    }
  }

  Contributors { all, of_text }
}

fn share_an_author(a: Indexed, b: Indexed) -> Bool {
  a.author_key is not none and a.author_key == b.author_key
}

fn name_for(first: Indexed, unit: Unit) -> Text {
  match unit {
    :author => first.source.author else "{first.source.title} (no author)"
    :text => first.source.title
  }
}
