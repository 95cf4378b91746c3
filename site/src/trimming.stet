// Cutting the front or the back off a text on the shelf. What a trim leaves is in corpus.stet.
import ./corpus { Source, Trim }
import ./library
import ./saved_texts

// The trim of each text that has one, by the text's id.
pub live trims = library.shelf.filter_map(text => (text.source.id, try text.source.trim))

// This is false once the text has been trimmed, deleted or restored with other words.
pub fn still_has(seen: Source) -> Bool {
  library.shelf.any(text => {
    text.source.id == seen.id and text.source.trim == seen.trim and text.source.body == seen.body
  })
}

// Returns false if the text is no longer as she saw it, since her yes was for those words. Labels
// aren't touched, so none is lost if this can't be saved and a reload brings the words back.
pub fn set_trim(seen: Source, trim: Trim) -> Bool {
  library.catch_up()
  if not still_has(seen) { return false }
  saved_texts.change(seen.id, text => text.trim = trim)
  library.index_own()
  true
}
