import browser
import site
import widgets/dialog
import widgets/toasts
import widgets/tooltips
import ./bursts
import ./labeling
import ./library
import ./typing { Direction }
import ./views/cautions { Cautions }
import ./views/concordance { Concordance }
import ./views/footer { Footer }
import ./views/masthead { Masthead }
import ./views/passage { PassageDialog }
import ./views/workings { WorkingsDialog }

const config = site.Config { base: "./" }

// Deleting a text can't be undone, so no handler does it unasked.
claim before library.remove(_) { dialog.confirm returned true }
claim before labeling.forget_text(_) { dialog.confirm returned true }

// Nor can a trim.
claim before library.set_trim(_, _) { dialog.confirm returned true }

// Nor can a restore.
claim before library.restore(_) { dialog.confirm returned true }
claim before labeling.replace_all(_, _) { dialog.confirm returned true }

// Its labels are saved only after its texts, and the earlier texts go only after that.
claim before labeling.replace_all(_, _) { library.store_ahead returned true }
claim before library.keep_only(_) { labeling.replace_all returned true }

// The browser has one history for all of the fields, so its undo in one would go on to erase what
// was typed in the others. The rows and the bar have their own, even for the browser's menu.
task keep_undo_in_its_field {
  document.on_beforeinput(event => {
    direction: Direction = match event.input_type {
      "historyUndo" => :undo
      "historyRedo" => :redo
      else => return
    }

    focused = document.active_element else return
    is_for_label = event.target?.as<Element>()?.matches(".occurrence *, footer *") == true
    is_for_other_field = focused.matches("input, textarea") and event.target != focused
    if is_for_label or is_for_other_field { event.prevent_default() }
    if focused.matches(".occurrence input") { labeling.step(direction) }
    if focused.matches("footer input") { footer.undo_or_redo(direction) }
  })
}

view Page() {
  <div
    class="page"
    tabindex="-1"
    on.mousedown={labeling.hold_rows_still()}
    on.focusin={labeling.move_to(none)}
    on.focusout={bursts.end()}
    on.compositionstart={bursts.end()}
    on.beforeinput={bursts.hear_before_edit(event)}
    on.input={bursts.hear_after_edit(event)}
    on.keydown={
      footer.hear_bulk_key(event)
      if not event.in_text_field { labeling.hear_undo_keys(event) }
    }
  >
    <Masthead/>
    <main><Cautions/><Concordance/></main>
    <Footer/>
    <PassageDialog/>
    <WorkingsDialog/>
    <tooltips.Tooltips/>
    <toasts.ToastList/>
    <dialog.ConfirmDialog/>
  </div>
}
