// Why `fits` can take the first place for each piece, and never go back.
part of search

proof fn the_first_place_is_best(rest: Str, pieces: [Text]) {
  require pieces.size > 1

  spec first = first_split_index(rest, pieces[0], 0)
  claim if pieces[0].is_empty() { first == 0 }
  claim can_lay(rest, pieces)
    == (first >= 0 and can_lay(rest.bytes[first + pieces[0].size..], pieces[1..]))

  piece = pieces[0]
  prove every at in 0..rest.size + 1 {
    if appears_at(rest, piece, at) and can_lay(rest.bytes[at + piece.size..], pieces[1..]) {
      first >= 0 and can_lay(rest.bytes[first + piece.size..], pieces[1..])
    }
  } by {
    utf8_match(rest, piece, at)
  }
}
