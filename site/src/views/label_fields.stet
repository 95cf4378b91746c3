// The two fields in each row, and the keys that move between rows.
import widgets/combobox
import ../bursts
import ../desk
import ../labeling
import ../labels { Label }
import ../outline
import ../rows { Row }
import ../typing { Burst }
import ../undo_keys

type Field = sense | note

fn Field.id_in(self, row: Row) -> HtmlName { "field-{@name}-{row.hit.text}-{row.hit.word}" }

fn Field.text_in(self, row: Row) -> Text {
  label = labeling.shown_label(row.id)
  if self == :sense { label.sense } else { label.note }
}

pub view SenseField(row: Row) {
  live label = labeling.shown_label(row.id)
  live offered = desk.senses_like(@label.sense)
  live list = combobox.choices(@offered, on.pick: write(value, :new_burst))

  fn write(sense: Str, burst: Burst) {
    labeling.write_draft(row.id, Label { ..@label, sense }, burst)
  }

  // Enter picks the suggestion, if one is active, and goes on to the next row either way.
  fn hear(event: KeyEvent) {
    was_taken = @list.is_showing and @list.press(event)
    if not was_taken or event.key == "Enter" { press(event, row, :sense) }

    // The suggestions follow undone typing as they do any other.
    if undo_keys.direction_of(event) is not none {
      if labeling.draft is none { @list.close() } else { @list.start_over() }
    }
  }

  <input
    id={Field.sense.id_in(row)}
    class="sense"
    role="combobox"
    aria-label="Sense for {row.place()}"
    aria-expanded={@list.is_showing}
    aria-controls={@list.id}
    aria-activedescendant={@list.active_id}
    placeholder="sense"
    autocomplete="off"
    autocapitalize="none"
    spellcheck="false"
    value={@label.sense}
    on.input={
      write(value, bursts.current)
      @list.start_over()
    }
    on.keydown={hear(event)}
    on.blur={@list.close()}
  />
  <combobox.Listbox list={@list} popup_label="Senses in use">
    view row(sense) { {sense} }
  </combobox.Listbox>
}

pub view NoteField(row: Row) {
  live label = labeling.shown_label(row.id)

  <input
    id={Field.note.id_in(row)}
    class="note"
    aria-label="Note for {row.place()}"
    data-tip={if row.note.is_empty() { none } else { row.note }}
    placeholder="note"
    autocomplete="off"
    value={@label.note}
    on.input={labeling.write_draft(row.id, Label { ..@label, note: value }, bursts.current)}
    on.keydown={press(event, row, :note)}
  />
}

fn press(event: KeyEvent, row: Row, field: Field) {
  match event.key {
    "Enter" => move_by(row, field, if event.shift { -1 } else { 1 })
    "ArrowDown" => move_by(row, field, 1)
    "ArrowUp" => move_by(row, field, -1)
    "Escape" => labeling.drop_draft()
    else => return undo_keys.hear_in_row(event, field.id_in(row), () => field.text_in(row))
  }

  event.prevent_default()
}

fn move_by(row: Row, field: Field, distance: Int) {
  // The next row is found first, since keeping the draft may move this one.
  next = outline.row_from(row.id, distance)
  labeling.keep_draft()
  if next is some(target) {
    Window.reveal_row(outline.box_id, target.id)
    Window.focus(field.id_in(target))
  }
}
