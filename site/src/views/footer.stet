// The bar under the table, with the progress so far, labeling in bulk, and Undo.
import icons { Icon }
import widgets/combobox
import widgets/shortcuts
import ../bulk
import ../bulk_field
import ../bursts
import ../desk
import ../labeling
import ../labels
import ../outline
import ../undo_keys

const bulk_keys: shortcuts.Keys = "mod+b"

// This only moves the focus, so typing and ticks fare as they do after a click.
pub fn hear_bulk_key(event: KeyEvent) {
  if shortcuts.keys_of(event) != bulk_keys { return }
  event.prevent_default()
  Window.focus(bulk_field.id)
}

pub view Footer() {
  live labeled = desk.all_rows.count(row => not row.sense.is_empty())

  <footer class={undo_keys.bar_class}>
    <p class="progress muted">
      "{@labeled.with_commas()} of {desk.all_rows.size.with_noun("row", "rows")} labeled"
      if not desk.table.selected.is_empty() {
        " · " <button class="link" on.click={desk.table.clear_selection()}>"Untick all"</button>
      }
    </p>
    <BulkForm/>
    <div class="history">
      <p class="news muted" role="status">{labeling.news}</p>
      <button
        class="ghost"
        disabled={not labeling.notebook.can_undo() and labeling.draft is none}
        on.click={labeling.undo()}
      >
        <Icon name={icons.undo_2}/>"Undo"
      </button>
      <button
        class="ghost icon"
        aria-label="Redo"
        data-tip="Redo"
        disabled={not labeling.notebook.can_redo()}
        on.click={labeling.redo()}
      >
        <Icon name={icons.redo_2}/>
      </button>
    </div>
  </footer>
}

view BulkForm() {
  live is_ticking = not desk.table.selected.is_empty()
  live targets = bulk.targets(outline.groups, desk.all_rows, desk.table.selected)
  live kind = if @is_ticking { "ticked" } else { "visible" }
  live which = @targets.size.with_noun("{@kind} row", "{@kind} rows")

  fn give(chosen: Str) {
    labeling.set_senses(@targets, chosen)
    desk.table.clear_selection()
    bulk_field.clear()
  }

  // If a button took the focus from a row that's being typed in, that row could leave the filter,
  // and the button would stand for other rows by the time it was let go.
  fn leave_focus(event: PointerEvent) {
    if labeling.draft is not none { event.prevent_default() }
  }

  <form on.submit={give(copy bulk_field.sense)}>
    <span class="bulk-key wide-only" data-tip="Jumps here from the table">
      <shortcuts.KeyCaps keys={bulk_keys}/>
    </span>
    <combobox.Combobox
      id={bulk_field.id}
      aria-label="Sense for many rows"
      aria-keyshortcuts="Control+B Meta+B"
      placeholder="One sense for many rows"
      autocapitalize="none"
      text={bulk_field.sense}
      options={desk.senses_like(bulk_field.sense)}
      on.input={bulk_field.write(value, bursts.current)}
      on.pick={bulk_field.pick(value)}
      on.keydown={undo_keys.hear_in_bar(event)}
    >
      view row(option) { {option} }
    </combobox.Combobox>
    <button
      class="primary"
      disabled={labels.tidy_sense(bulk_field.sense).is_empty() or @targets.is_empty()}
      on.mousedown={leave_focus(event)}
    >
      "Label {@which}"
    </button>
    // This needs ticks, or the second half of a double click would clear every visible row.
    <button
      type="button"
      class="ghost icon"
      aria-label="Clear their senses"
      data-tip="Clear the ticked rows’ senses"
      disabled={not @is_ticking or @targets.is_empty()}
      on.mousedown={leave_focus(event)}
      on.click={give("")}
    >
      <Icon name={icons.eraser}/>
    </button>
  </form>
}
