// The sentence over the table, which names the groups that depend on one text.
import ../desk
import ../library
import ../outline
import ../sections { Section }
import ./workings

const max_named = 3

// Rows that are only waiting for a sense aren't a pattern.
fn is_finding(part: Section) -> Bool {
  outline.grouping != :sense or not part.group.name.is_empty()
}

pub view Summary() {
  live suspects =
    outline.parts.filter(part => is_finding(part) and part.look.verdict() is :leans | :one_text)
  live kind = if library.is_all_samples { "invented text" } else { "text" }

  <p class="summary">
    "{desk.all_rows.size.with_noun("occurrence", "occurrences")} in "
    "{library.word_count.with_noun("word", "words")}, "
    "from {library.texts.size.with_noun(@kind, "{@kind}s")}."
    if not @suspects.is_empty() {
      " Worth a second look: "
      for i, part in @suspects.first_items(max_named) key part.group.name {
        if i > 0 { ", " }
        <button
          class="link"
          aria-label="A second look at {part.group.label}"
          on.click={workings.open(part)}
        >
          {part.group.label}
        </button>
      }
      if @suspects.size > max_named { " and {@suspects.size - max_named} more" }
      "."
    }
    if library.copied_text is some((first, later)) {
      " "
      <span class="danger" role="alert">
        "“{library.title_at(later)}” repeats “{library.title_at(first)}”, so untick one of them in "
        "“Your texts”."
      </span>
    }
  </p>
}
