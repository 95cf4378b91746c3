// The dialog in which texts are added, renamed, given authors, set aside and deleted.
import icons { Icon }
import router
import uploads
import widgets/combobox
import widgets/dialog
import ../authors
import ../authorship
import ../labeling
import ../library
import ../samples
import ../text_ticks
import ./panel { Panel }
import ./refused_files { RefusedFiles }

// These outlast the dialog, so that a stray click outside it doesn't lose what was pasted.
var title = ""
var author = ""
var body = ""

task ask_while_pasted {
  run while not @body.is_blank()

  await router.ask_before_leaving("Leave, and lose the text that you haven’t added?")
}

pub view TextsDialog(on.close) {
  <Panel title="Texts" is_broad={true} on.close={on.close()}>
    <div class="halves"><AddForm/><Shelf/></div>
  </Panel>
}

// Returns false if the file is refused.
fn add_file(file: File, their_author: Str) -> Bool {
  claim if result { library.add returned _ } else { refused_files.report called }

  name = Files.name(file)
  text = await Files.read_text(file) else {
    refused_files.report(name, "isn’t plain text in UTF-8. Open it, and paste its text here")
    return false
  }

  library.add(name.cut_last('.').0, their_author, text) catch refusal {
    refused_files.report(name, refusal.reason())
    return false
  }

  true
}

action add_files(files: List<File>, their_author: Text) {
  queue if running

  var is_any_added = false
  for file in files {
    if await add_file(file, their_author) { is_any_added = true }
  }

  // As with a pasted text, the author stays if nothing could be added.
  if not is_any_added and @author.is_empty() { @author = their_author }
}

view AddForm() {
  var problem: Text? = none

  fn add_pasted() {
    // Once the files are done, she has had what's said of them just above this button.
    if not add_files.running { refused_files.dismiss() }
    @problem = none
    library.add(@title, @author, @body) catch refusal {
      @problem = "That {refusal.reason()}."
      return
    }

    (@title, @author, @body) = ("", "", "")
  }

  // Files take a while to read, in which she may type the next ones' author.
  fn take_files(files: List<File>) {
    @problem = none
    add_files(files, replace(edit @author, ""))
  }

  <uploads.DropZone on.files={take_files(value)}>
    <form on.submit={add_pasted()}>
      <h3>"Add a text"</h3>
      <div class="names">
        <label>"Title" <input autofocus value={edit @title}/></label>
        <label>
          "Author"
          <AuthorField text={@author} on.input={@author = value} on.pick={@author = value}/>
        </label>
      </div>
      <label>
        "Its words"
        <textarea placeholder="Paste here, or drop .txt files." value={edit @body}></textarea>
      </label>
      <p class="muted">
        "An author is optional, and goes on every file that you open or drop together."
        if not library.has_own_texts { " Adding your first text unticks the samples." }
      </p>
      <RefusedFiles/>
      if @problem is some(problem) { <p class="danger" role="alert">{problem}</p> }
      <div class="row">
        <button class="primary" disabled={@body.is_blank()}>"Add text"</button>
        <uploads.FileButton accept=".txt,text/plain" on.files={take_files(value)}>
          "Open files"
        </uploads.FileButton>
      </div>
    </form>
  </uploads.DropZone>
}

view Shelf() {
  live uses_samples = samples.ids.any(id => text_ticks.is_ticked(id))

  <section>
    <h3>
      "{library.texts.size.with_noun("text", "texts")}, "
      "{library.word_count.with_noun("word", "words")}"
    </h3>
    <ul tabindex="-1">
      for text in library.shelf key text.source.id {
        <Entry
          id={text.source.id}
          name={text.source.title}
          author={text.source.author}
          length={text.words.size}
        />
      }
    </ul>
    <p class="muted">
      "Only ticked texts are searched and counted. The others keep their labels. "
      <button class="link" on.click={library.include(samples.ids, not @uses_samples)}>
        if @uses_samples { "Untick the samples" } else { "Tick the samples" }
      </button>
    </p>
  </section>
}

// Its fields can't wait for `on.change`. A browser sends none if one ends as it began, though a
// pick or another tab may have saved something else in between.
view Entry(id: Text, name: Text, author: Text?, length: Size) {
  var new_title: Text? = none

  task ask_while_retitling {
    run while @new_title is not none

    await router.ask_before_leaving("Leave, and lose the title that you’re typing?")
  }

  fn keep_title() {
    if @new_title.take() is some(typed) { library.rename(id, typed) }
  }

  action delete() {
    skip if running

    detail = "Its senses and notes go with it. This can’t be undone, and it clears Undo’s history."
    if await dialog.confirm("Delete “{name}”?", detail, accept: "Delete", is_destructive: true) {
      labeling.forget_text(id)
      library.remove(id)
    }
  }

  <li>
    <input
      type="checkbox"
      aria-label="Include {name}"
      checked={text_ticks.is_ticked(id)}
      on.change={library.include([id], checked)}
    />
    if samples.ids.has(id) {
      <span class="text-title">{name} " " <small>"sample"</small></span>
    } else {
      <input
        class="text-title"
        aria-label="Title of {name}"
        value={@new_title else name}
        on.input={@new_title = if value == name { none } else { value }}
        on.keydown={if event.key == "Enter" { keep_title() }}
        on.blur={keep_title()}
      />
      <EntryAuthor id={id} title={name} saved={author}/>
      <button class="ghost icon small" aria-label="Delete {name}" on.click={delete()}>
        <Icon name={icons.trash_2}/>
      </button>
    }
    <small class="number">{length.with_commas()}</small>
  </li>
}

view EntryAuthor(id: Text, title: Text, saved: Text?) {
  var typed: Text? = none

  task ask_while_typing {
    run while @typed is some(name) and authors.tidy(name) != saved

    await router.ask_before_leaving("Leave, and lose the author that you’re typing?")
  }

  fn keep() {
    if @typed.take() is some(name) { authorship.set_author(id, name) }
  }

  <AuthorField
    class="text-author"
    aria-label="Author of {title}"
    placeholder="author"
    text={@typed else saved else ""}
    on.input={@typed = if value == (saved else "") { none } else { value }}
    on.pick={
      @typed = value
      keep()
    }
    on.keydown={if event.key == "Enter" { keep() }}
    on.blur={keep()}
  />
}

view AuthorField(text: Str, on.input: Text, on.pick: Text, ...input) {
  <combobox.Combobox
    text={text}
    options={authorship.authors_like(text)}
    no_options=""
    popup_label="Authors in use"
    on.input={on.input(value)}
    on.pick={on.pick(value)}
    ...
  >
    view row(name) { {name} }
  </combobox.Combobox>
}
