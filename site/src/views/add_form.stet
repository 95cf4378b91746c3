// The form that takes a pasted text, or files.
import router
import uploads
import ../library
import ./author_field { AuthorField }
import ./file_queue
import ./refused_files { RefusedFiles }

// These outlast the dialog, so that a stray click outside it doesn't lose what was pasted.
var title = ""
var author = ""
var body = ""

task ask_while_pasted {
  run while not @body.is_blank()

  await router.ask_before_leaving("Leave, and lose the text that you haven’t added?")
}

// This gives way to a name that she has typed since.
pub fn give_back_author(name: Str) {
  if @author.is_empty() { @author = name }
}

pub view AddForm() {
  var problem: Text? = none

  fn add_pasted() {
    // Once the files are done, she has had what's said of them just above this button.
    if not file_queue.is_busy { refused_files.dismiss() }
    @problem = none
    library.add(@title, @author, @body) catch refusal {
      @problem = "That {refusal.reason()}."
      return
    }

    (@title, @author, @body) = ("", "", "")
  }

  // Files take a while to read, in which she may type the next ones' author.
  fn take_files(files: List<File>) {
    @problem = none
    file_queue.add_all(files, replace(edit @author, ""))
  }

  <uploads.DropZone on.files={take_files(value)}>
    <form on.submit={add_pasted()}>
      <h3>"Add a text"</h3>
      <div class="names">
        <label>"Title" <input autofocus value={edit @title}/></label>
        <label>
          "Author"
          <AuthorField text={@author} on.input={@author = value} on.pick={@author = value}/>
        </label>
      </div>
      <label>
        "Its words"
        <textarea placeholder="Paste here, or drop .txt files." value={edit @body}></textarea>
      </label>
      <p class="muted">
        "An author is optional, and goes on every file that you open or drop together."
        if not library.has_own_texts { " Adding your first text unticks the samples." }
      </p>
      <RefusedFiles/>
      if @problem is some(problem) { <p class="danger" role="alert">{problem}</p> }
      <div class="row">
        <button class="primary" disabled={@body.is_blank()}>"Add text"</button>
        <uploads.FileButton accept=".txt,text/plain" on.files={take_files(value)}>
          "Open files"
        </uploads.FileButton>
      </div>
    </form>
  </uploads.DropZone>
}
