// Who wrote the texts on the shelf.
import text_search
import ./authors
import ./library
import ./saved_texts

pub live authorless_count = library.texts.count(text => text.source.author is none)
pub live has_authors = @authorless_count < library.texts.size

// Each author once, spelled as on their first ticked text if they have one.
pub live ticked_authors = authors.distinct(library.texts.filter_map(text => text.source.author))

live all_authors =
  authors.distinct(@ticked_authors + library.shelf.filter_map(text => text.source.author))

// The author of each text that has one, by the text's id.
pub live attributions = library.shelf.filter_map(text => (text.source.id, try text.source.author))

// Returns the authors that could be meant by what's been typed.
pub fn authors_like(typed: Str) -> List<Text> {
  @all_authors.filter(name => name != typed and text_search.contains(name, typed.trim()))
}

pub fn author_at(position: Size) -> Text? {
  @ticked_authors.first_where(name => authors.key_of(name) == library.texts[position].author_key)
}

pub fn set_author(id: Str, typed: Str) {
  author = authors.tidy(typed)
  saved_texts.change(id, text => text.author = author)
  library.index_own()
}
