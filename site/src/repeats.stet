// Finding a text whose lines are mostly in another too, as with two editions, or a poem and its
// anthology. Leaving out either one would then make its habits look widely shared.
import ./rows { Row }

// Three lines that are counted twice are enough for a verdict.
const min_lines = 3

// `text` has `lines` rows, and `repeated` of those are also in `other`.
pub data Repeat { text: Size, other: Size, repeated: Int, lines: Int }

// Two lines are the same if they have the same word, and the same three words on each side.
fn phrase_of(row: Row) -> Text {
  "{row.left3} {row.left2} {row.left1} {row.form} {row.right1} {row.right2} {row.right3}"
}

// Returns the first text that has over half of its lines in one other text.
pub fn find(rows: [Row]) -> Repeat? {
  var holders = Map<Text, Set<Size>>(), lines = Map<Size, Int>()
  for row in rows {
    holders.get_or_insert(phrase_of(row), Set()).add(row.hit.text)
    lines.get_or_insert(row.hit.text, 0) += 1
  }

  var shared = Map<(Size, Size), Int>()
  for row in rows {
    for other in holders[phrase_of(row)] {
      if other != row.hit.text { shared.get_or_insert((row.hit.text, other), 0) += 1 }
    }
  }

  shared
    .map(((text, other), repeated) => Repeat { text, other, repeated, lines: lines[text] })
    .filter(it => it.repeated >= min_lines and 2 * it.repeated > it.lines)
    .min_by(it => (it.text, it.other))
}
