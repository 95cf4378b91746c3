// The list of texts, in which they're renamed, given authors, set aside and deleted.
import icons { Icon }
import router
import widgets/dialog
import ../authors
import ../authorship
import ../labeling
import ../library
import ../samples
import ../text_ticks
import ./author_field { AuthorField }

pub view Shelf() {
  live uses_samples = samples.ids.any(id => text_ticks.is_ticked(id))

  <section>
    <h3>
      "{library.texts.size.with_noun("text", "texts")}, "
      "{library.word_count.with_noun("word", "words")}"
    </h3>
    <ul tabindex="-1">
      for text in library.shelf key text.source.id {
        <Entry
          id={text.source.id}
          name={text.source.title}
          author={text.source.author}
          length={text.words.size}
        />
      }
    </ul>
    <p class="muted">
      "Only ticked texts are searched and counted. The others keep their labels. "
      <button class="link" on.click={library.include(samples.ids, not @uses_samples)}>
        if @uses_samples { "Untick the samples" } else { "Tick the samples" }
      </button>
    </p>
  </section>
}

// Its fields can't wait for `on.change`. A browser sends none if one ends as it began, though a
// pick or another tab may have saved something else in between.
view Entry(id: Text, name: Text, author: Text?, length: Size) {
  var new_title: Text? = none

  task ask_while_retitling {
    run while @new_title is not none

    await router.ask_before_leaving("Leave, and lose the title that you’re typing?")
  }

  fn keep_title() {
    if @new_title.take() is some(typed) { library.rename(id, typed) }
  }

  action delete() {
    skip if running

    detail = "Its senses and notes go with it. This can’t be undone, and it clears Undo’s history."
    if await dialog.confirm("Delete “{name}”?", detail, accept: "Delete", is_destructive: true) {
      labeling.forget_text(id)
      library.remove(id)
    }
  }

  <li>
    <input
      type="checkbox"
      aria-label="Include {name}"
      checked={text_ticks.is_ticked(id)}
      on.change={library.include([id], checked)}
    />
    if samples.ids.has(id) {
      <span class="text-title">{name} " " <small>"sample"</small></span>
    } else {
      <input
        class="text-title"
        aria-label="Title of {name}"
        value={@new_title else name}
        on.input={@new_title = if value == name { none } else { value }}
        on.keydown={if event.key == "Enter" { keep_title() }}
        on.blur={keep_title()}
      />
      <EntryAuthor id={id} title={name} saved={author}/>
      <button class="ghost icon small" aria-label="Delete {name}" on.click={delete()}>
        <Icon name={icons.trash_2}/>
      </button>
    }
    <small class="number">{length.with_commas()}</small>
  </li>
}

view EntryAuthor(id: Text, title: Text, saved: Text?) {
  var typed: Text? = none

  task ask_while_typing {
    run while @typed is some(name) and authors.tidy(name) != saved

    await router.ask_before_leaving("Leave, and lose the author that you’re typing?")
  }

  fn keep() {
    if @typed.take() is some(name) { authorship.set_author(id, name) }
  }

  <AuthorField
    class="text-author"
    aria-label="Author of {title}"
    placeholder="author"
    text={@typed else saved else ""}
    on.input={@typed = if value == (saved else "") { none } else { value }}
    on.pick={
      @typed = value
      keep()
    }
    on.keydown={if event.key == "Enter" { keep() }}
    on.blur={keep()}
  />
}
