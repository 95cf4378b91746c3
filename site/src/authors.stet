// Authors' names, and when two of them are one author's.
import unicode

// The name as it's kept and shown. A blank one is no author.
pub fn tidy(typed: Str) -> Text? {
  name = unicode.words(unicode.trim(typed)).join(" ")
  if name.is_empty() { none } else { name }
}

// Names that differ only in case or spacing have the same key.
pub fn key_of(name: Str) -> Text {
  folded = unicode.nfd(unicode.fold_full(unicode.nfd(unicode.words(name).join(""))))

  // Turkish pairs I with ı and İ with i, and other languages pair I with i, so all four are one.
  folded.replace("ı", "i").replace("i\u{307}", "i")
}

// Keeps the first spelling of each author.
pub fn distinct(names: [Text]) -> List<Text> {
  var seen = Set<Text>()
  names.filter(name => seen.add(key_of(name)))
}
