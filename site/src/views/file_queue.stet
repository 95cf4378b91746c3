// The files that are waiting to be added, which go on being added if the dialog is closed.
import ../library
import ./add_form
import ./refused_files

pub live is_busy = add_all.running

// Returns false if the file is refused.
fn add_file(file: File, their_author: Str) -> Bool {
  claim if result { library.add returned _ } else { refused_files.report called }

  name = Files.name(file)
  text = await Files.read_text(file) else {
    refused_files.report(name, "isn’t plain text in UTF-8. Open it, and paste its text here")
    return false
  }

  library.add(name.cut_last('.').0, their_author, text) catch refusal {
    refused_files.report(name, refusal.reason())
    return false
  }

  true
}

pub action add_all(files: List<File>, their_author: Text) {
  queue if running

  var is_any_added = false
  for file in files {
    if await add_file(file, their_author) { is_any_added = true }
  }

  // As with a pasted text, the author stays if nothing could be added.
  if not is_any_added { add_form.give_back_author(their_author) }
}
