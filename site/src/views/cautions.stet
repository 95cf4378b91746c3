// Reasons not to trust the figures, which show whether or not there are any rows.
import ../desk
import ../library
import ../saved_labels
import ../saved_texts
import ./refused_files { RefusedFiles }

pub view Cautions() {
  <RefusedFiles class="caution"/>
  if saved_texts.is_incomplete {
    <Caution>
      "Some of your saved texts couldn’t be read, so they aren’t counted. Try reloading."
    </Caution>
  }
  if saved_labels.is_unreadable {
    <Caution>"Your saved labels couldn’t be read. Try reloading before you add any."</Caution>
  }
  if library.copied_text is some((first, later)) {
    <Caution>
      "“{library.title_at(later)}” repeats “{library.title_at(first)}”, so untick one of them in "
      "“Your texts”."
    </Caution>
  } else if desk.repeated_text is some(repeat) {
    <Caution>
      "“{library.title_at(repeat.other)}” repeats {repeat.repeated.with_commas()} of the "
      "{repeat.lines.with_commas()} lines from “{library.title_at(repeat.text)}”. If they’re one "
      "work, untick one of them in “Your texts”."
    </Caution>
  }
}

view Caution(children: view()) {
  <p class="caution danger" role="alert">children()</p>
}
