// The senses and notes that have been given to occurrences, and how to take a change back.
import json { Json }
import unicode
import extra/undo
import ./corpus

pub data Label { sense: Text = "", note: Text = "" }
pub Label is Json

// Two senses that look alike shouldn't make two groups because of a stray space.
pub fn tidy_sense(typed: Str) -> Text { unicode.nfc(unicode.words(typed).join(" ")) }

pub fn Label.tidied(self) -> Label {
  Label { sense: tidy_sense(@sense), note: unicode.trim(@note) }
}

// Takes each field that someone else has changed from `before` to `after`, and keeps the other.
pub fn Label.with_changes(self, before: Label, after: Label) -> Label {
  claim if after == before { result == self }
  claim if self == before { result == after }

  // A sense from one side and a note from the other are both kept.
  claim if @note == before.note and after.sense == before.sense {
    result == Label { sense: @sense, note: after.note }
  }

  claim if @sense == before.sense and after.note == before.note {
    result == Label { sense: after.sense, note: @note }
  }

  Label {
    sense: if after.sense == before.sense { @sense } else { after.sense },
    note: if after.note == before.note { @note } else { after.note },
  }
}

// The keys are occurrences' ids. Nothing here knows of rows, so no sort or search can move a label.
pub type Labels = Map<Text, Label>

// `change` says what made this version, for Undo to name.
data Version { labels: Labels, change: Text }

pub type Notebook { current: Version, history: undo.History<Version> }
  claim @history.max_steps > 0

const max_undo_steps = 200

pub fn label_of(labels: Labels, occurrence: Str) -> Label { labels.get(occurrence) else Label {} }

pub fn put(edit labels: Labels, occurrence: Str, take label: Label) {
  if label == Label {} { labels.swap_remove(occurrence) } else { labels[occurrence] = label }
}

pub fn with_changes(ours: Labels, before: Labels, after: Labels) -> Labels {
  claim every id: Text {
    label_of(result, id)
      == label_of(ours, id).with_changes(label_of(before, id), label_of(after, id))
  }

  var both = copy ours
  ids = before.keys() + after.keys()
  for at, id in ids {
    invariant every other: Text {
      own = label_of(ours, other)
      changed = own.with_changes(label_of(before, other), label_of(after, other))
      label_of(both, other) == if ids[..at].has(other) { changed } else { own }
    }

    put(edit both, id, label_of(ours, id).with_changes(label_of(before, id), label_of(after, id)))
  }

  both
}

// Deleting a text takes its own labels with it, and no others.
pub fn without_text(labels: Labels, source_id: Str) -> Labels {
  claim every other: Text {
    every start: Size {
      id = corpus.occurrence_id(other, start)
      label_of(result, id) == if other == source_id { Label {} } else { label_of(labels, id) }
    }
  }

  labels.filter((id, _) => corpus.source_id_of(id) != source_id)
}

pub fn Notebook.new(take labels: Labels) -> Notebook {
  Notebook {
    current: Version { labels, change: "" },
    history: undo.History<Version>.new(max_undo_steps),
  }
}

pub fn Notebook.labels(self) -> read Labels { @current.labels }

pub fn Notebook.get(self, occurrence: Str) -> Label { label_of(@current.labels, occurrence) }

pub fn Notebook.last_change(self) -> Str { @current.change }

pub fn Notebook.set(edit self, occurrence: Str, label: Label, change: Str) {
  claim @get(occurrence) == label
  claim every other: Text { other == occurrence or @get(other) == old @get(other) }

  if @get(occurrence) == label { return }
  @begin(change)
  put(edit @current.labels, occurrence, label)
}

// Gives them all one sense, as a single step. Their notes stay as they are.
pub fn Notebook.set_senses(edit self, occurrences: [Text], sense: Str, change: Str) {
  claim every id: Text {
    @get(id) == if occurrences.has(id) { Label { ..old @get(id), sense } } else { old @get(id) }
  }

  // It's a step even if they all have that sense, or its Undo would take back the edit before it.
  @begin(change)
  for id in occurrences {
    label = Label { ..@get(id), sense }
    put(edit @current.labels, id, label)
  }
}

fn Notebook.begin(edit self, change: Str) {
  @history.record(@current)
  @current.change = change
}

pub fn Notebook.can_undo(self) -> Bool { @history.can_undo() }

pub fn Notebook.can_redo(self) -> Bool { @history.can_redo() }

pub fn Notebook.undo(edit self) { @history.undo(edit @current) }

pub fn Notebook.redo(edit self) { @history.redo(edit @current) }

// Nothing calls these three. They state the rules about Undo, each of which takes two calls.
pub fn label_and_undo(edit notebook: Notebook, occurrences: [Text], sense: Str, change: Str) {
  claim identical(notebook.labels(), old notebook.labels())

  notebook.set_senses(occurrences, sense, change)
  notebook.undo()
}

pub fn edit_and_undo(edit notebook: Notebook, occurrence: Str, label: Label, change: Str) {
  require notebook.get(occurrence) != label
  claim identical(notebook.labels(), old notebook.labels())

  notebook.set(occurrence, label, change)
  notebook.undo()
}

pub fn undo_and_redo(edit notebook: Notebook) {
  require notebook.can_undo()
  claim identical(notebook.labels(), old notebook.labels())

  notebook.undo()
  notebook.redo()
}
