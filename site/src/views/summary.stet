// The sentence over the table, which names the groups that depend on one text or author.
import ../authorship
import ../desk
import ../library
import ../outline
import ../sections { Section }
import ./workings

const max_named = 3

// Rows that are only waiting for a sense aren't a pattern.
fn is_finding(part: Section) -> Bool {
  outline.grouping != :sense or not part.group.name.is_empty()
}

fn describe_texts(count: Int, invented: Int) -> Text {
  if invented == count { return count.with_noun("invented text", "invented texts") }
  if invented == 0 { return count.with_noun("text", "texts") }
  "{count.with_commas()} texts, {invented} of them invented"
}

fn describe_authorless(count: Int) -> Text {
  if count == 0 { return "Every text has an author." }
  "{count.with_noun("text has", "texts have")} no author."
}

pub view Summary() {
  live suspects =
    outline.parts.filter(part => is_finding(part) and part.look.verdict() is :leans | :mostly_one)

  <p class="summary">
    "{desk.all_rows.size.with_noun("occurrence", "occurrences")} in "
    "{library.word_count.with_noun("word", "words")}, "
    "from {describe_texts(library.texts.size, library.sample_count)}."
    if outline.unit == :author { " {describe_authorless(authorship.authorless_count)}" }
    if not @suspects.is_empty() {
      " Worth a second look: "
      for i, part in @suspects.first_items(max_named) key part.group.name {
        if i > 0 { ", " }
        <button
          class="link"
          aria-label="A second look at {part.group.label}"
          on.click={workings.open(part)}
        >
          {part.group.label}
        </button>
      }
      if @suspects.size > max_named { " and {@suspects.size - max_named} more" }
      "."
    }
  </p>
}
