// The list of texts, in which they're renamed, given authors, set aside and deleted.
import icons { Icon }
import router
import widgets/dialog
import ../authors
import ../authorship
import ../labeling
import ../library
import ../samples
import ../text_ticks
import ./author_field { AuthorField }

pub view Shelf() {
  live uses_samples = samples.ids.any(id => text_ticks.is_ticked(id))

  <section>
    <h3>
      "{library.texts.size.with_noun("text", "texts")}, "
      "{library.word_count.with_noun("word", "words")}"
    </h3>
    <ul tabindex="-1">
      for text in library.shelf key text.source.id {
        <Entry
          id={text.source.id}
          title={text.source.title}
          author={text.source.author}
          length={text.words.size}
        />
      }
    </ul>
    <p class="muted">
      "Only ticked texts are searched and counted. The others keep their labels. "
      <button class="link" on.click={library.include(samples.ids, not @uses_samples)}>
        if @uses_samples { "Untick the samples" } else { "Tick the samples" }
      </button>
    </p>
  </section>
}

view Entry(id: Text, title: Text, author: Text?, length: Size) {
  action delete() {
    skip if running

    detail = "Its senses and notes go with it. This can’t be undone, and it clears Undo’s history."
    if await dialog.confirm("Delete “{title}”?", detail, accept: "Delete", is_destructive: true) {
      labeling.forget_text(id)
      library.remove(id)
    }
  }

  <li>
    <input
      type="checkbox"
      aria-label="Include {title}"
      checked={text_ticks.is_ticked(id)}
      on.change={library.include([id], checked)}
    />
    if samples.ids.has(id) {
      <span class="text-title">{title} " " <small>"sample"</small></span>
    } else {
      <TitleAndAuthor id={id} title={title} author={author}/>
      <button class="ghost icon small" aria-label="Delete {title}" on.click={delete()}>
        <Icon name={icons.trash_2}/>
      </button>
    }
    <small class="number">{length.with_commas()}</small>
  </li>
}

view TitleAndAuthor(id: Text, title: Text, author: Text?) {
  live title_editor = editor(id, :title, title)
  live author_editor = editor(id, :author, author else "")

  <input
    class="text-title"
    aria-label="Title of {title}"
    value={@title_editor.shown}
    on.input={@title_editor.write(value)}
    on.keydown={@title_editor.hear_key(event)}
    on.blur={@title_editor.keep()}
  />
  <AuthorField
    class="text-author"
    aria-label="Author of {title}"
    placeholder="author"
    text={@author_editor.shown}
    on.input={@author_editor.write(value)}
    on.pick={@author_editor.pick(value)}
    on.keydown={@author_editor.hear_key(event)}
    on.blur={@author_editor.keep()}
  />
}

// The two are edited alike, but for these two functions and an author's suggestions.
type Detail = title | author

// A blank title is ignored, and a blank author is none.
fn Detail.save(self, id: Str, typed: Str) {
  match self {
    :title => library.rename(id, typed)
    :author => authorship.set_author(id, typed)
  }
}

// Whether leaving the page has to ask first. A stray space in an author isn't worth a question.
fn Detail.would_be_lost(self, typed: Str, saved: Str) -> Bool {
  match self {
    :title => true
    :author => (authors.tidy(typed) else "") != saved
  }
}

// Holds what's typed until Enter, or until the field is left. It can't wait for `on.change`. A
// browser sends none if a field ends as it began, though a pick or another tab may have saved
// something else in between.
helper editor(id: Text, detail: Detail, saved: Text) {
  var typed: Text? = none
  pub live shown: Text = @typed else saved

  task ask_while_typing {
    run while @typed is some(text) and detail.would_be_lost(text, saved)

    await router.ask_before_leaving("Leave, and lose the {detail.name} that you’re typing?")
  }

  pub fn write(text: Str) {
    @typed = if text == saved { none } else { text }
  }

  pub fn pick(text: Str) {
    @typed = text
    keep()
  }

  pub fn hear_key(event: KeyEvent) {
    if event.key == "Enter" { keep() }
  }

  pub fn keep() {
    if @typed.take() is some(text) { detail.save(id, text) }
  }
}
