// One row of the concordance.
import extra/data_table
import ../desk
import ../labeling
import ../rows { Row }
import ../undo_keys
import ./label_fields { NoteField, SenseField }
import ./passage

pub view Occurrence(row: Row) {
  live listed = data_table.Row { id: row.id, label: row.place(), record: row }

  <tr
    class="occurrence {undo_keys.row_class}"
    class.ticked={desk.table.selected.has(row.id)}
    on.focusin={enter(event, row)}
  >
    <td class="tick">
      <data_table.RowCheckbox table={desk.table} row={@listed}/>
    </td>
    <td class="source" data-tip={row.place()}>{row.title}</td>
    <td><Line row={row}/></td>
    <td><SenseField row={row}/></td>
    <td><NoteField row={row}/></td>
  </tr>
}

// The page keeps the draft whenever it hears the focus move, so it mustn't hear a move within a
// row.
fn enter(event: BasicEvent, row: Row) {
  event.stop_propagation()
  labeling.move_to(row.id)
}

view Line(row: Row) {
  live offset = desk.sorted_neighbor?.offset else 0

  <div class="line astride" dir={row.line.direction()}>
    <div class="before"><Side text={row.line.before} offset={min(@offset, 0)}/></div>
    <button class="plain keyword" data-tip="Read the passage" on.click={passage.open(row)}>
      {row.line.word}
    </button>
    <div class="after"><Side text={row.line.after} offset={max(@offset, 0)}/></div>
  </div>
}

view Side(text: Str, offset: Int) {
  <span>
    if rows.mark(text, offset) is some(cut) {
      {cut.before} <mark>{cut.word}</mark> {cut.after}
    } else {
      {text}
    }
  </span>
}
