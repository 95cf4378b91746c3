// Why a trim leaves just the words on one side of the marked one.
part of corpus

proof fn a_narrower_trim_filters_what_was_left(all: [Word], earlier: Trim?, later: Trim?) {
  require every word in all { is_left(word, earlier) or not is_left(word, later) }
  claim all.filter(word => is_left(word, later))
    == all.filter(word => is_left(word, earlier)).filter(word => is_left(word, later))

  if all.size > 0 {
    a_narrower_trim_filters_what_was_left(all[..all.size - 1], earlier, later)
  }
}

proof fn what_is_left_is_a_run(found: [Word], trim: Trim?, from: Int, to: Int) {
  require 0 <= from <= to <= found.size
  require every at, word in found { is_left(word, trim) == (from <= at < to) }
  claim found.filter(word => is_left(word, trim)) == found[from..to]

  last = found.size - 1
  if last >= 0 {
    what_is_left_is_a_run(found[..last], trim, min(from, last), min(to, last))
  }
}
