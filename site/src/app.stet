import browser
import site
import widgets/dialog
import widgets/toasts
import widgets/tooltips
import ./bursts
import ./labeling
import ./library
import ./views/cautions { Cautions }
import ./views/concordance { Concordance }
import ./views/footer { Footer }
import ./views/masthead { Masthead }
import ./views/passage { PassageDialog }
import ./views/workings { WorkingsDialog }

const config = site.Config { base: "./" }

// Deleting a text can't be undone, so no handler does it unasked.
claim before library.remove(_) { dialog.confirm returned true }
claim before labeling.forget_text(_) { dialog.confirm returned true }

// Nor can a trim.
claim before library.set_trim(_, _) { dialog.confirm returned true }

// Nor can a restore.
claim before library.restore(_) { dialog.confirm returned true }
claim before labeling.replace_all(_, _) { dialog.confirm returned true }

// Its labels are saved only after its texts, and the earlier texts go only after that.
claim before labeling.replace_all(_, _) { library.store_ahead returned true }
claim before library.keep_only(_) { labeling.replace_all returned true }

// The browser has one history for all of the fields, so Ctrl+Z in one would go on to erase what was
// typed in the others. Only a row and the bar are meant to take back a label.
task keep_undo_in_its_field {
  document.on_beforeinput(event => {
    if event.input_type is not "historyUndo" | "historyRedo" { return }
    focused = document.active_element else return
    is_plain_field = focused.matches(":is(input, textarea):not(.occurrence *, footer *)")
    if is_plain_field and event.target != focused { event.prevent_default() }
  })
}

view Page() {
  <div
    class="page"
    tabindex="-1"
    on.mousedown={labeling.hold_rows_still()}
    on.focusin={labeling.move_to(none)}
    on.focusout={bursts.end()}
    on.beforeinput={bursts.hear_before_edit(event)}
    on.input={bursts.hear_after_edit(event)}
    on.keydown={
      footer.hear_bulk_key(event)
      if not event.in_text_field { labeling.hear_undo_keys(event) }
    }
  >
    <Masthead/>
    <main><Cautions/><Concordance/></main>
    <Footer/>
    <PassageDialog/>
    <WorkingsDialog/>
    <tooltips.Tooltips/>
    <toasts.ToastList/>
    <dialog.ConfirmDialog/>
  </div>
}
