// The bar under the table, with the progress so far, and Undo.
import icons { Icon }
import ../desk
import ../labeling

pub view Footer() {
  live labeled = desk.all_rows.count(row => not row.sense.is_empty())

  <footer>
    <p class="progress muted">
      "{@labeled.with_commas()} of {desk.all_rows.size.with_noun("row", "rows")} labeled"
    </p>
    <div class="history">
      <p class="news muted" role="status">{labeling.news}</p>
      <button
        class="ghost"
        disabled={not labeling.notebook.can_undo() and labeling.draft is none}
        on.click={labeling.undo()}
      >
        <Icon name={icons.undo_2}/>"Undo"
      </button>
      <button
        class="ghost icon"
        aria-label="Redo"
        data-tip="Redo"
        disabled={not labeling.notebook.can_redo()}
        on.click={labeling.redo()}
      >
        <Icon name={icons.redo_2}/>
      </button>
    </div>
  </footer>
}
