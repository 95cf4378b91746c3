// A field that suggests the authors who are already on the shelf.
import widgets/combobox
import ../authorship

pub view AuthorField(text: Str, on.input: Text, on.pick: Text, ...input) {
  <combobox.Combobox
    text={text}
    options={authorship.authors_like(text)}
    no_options=""
    popup_label="Authors in use"
    on.input={on.input(value)}
    on.pick={on.pick(value)}
    ...
  >
    view row(name) { {name} }
  </combobox.Combobox>
}
