import site
import widgets/dialog
import widgets/toasts
import widgets/tooltips
import ./bursts
import ./labeling
import ./library
import ./restoring
import ./saved_labels
import ./saved_texts
import ./trimming
import ./undo_keys
import ./views/cautions { Cautions }
import ./views/concordance { Concordance }
import ./views/footer { Footer }
import ./views/masthead { Masthead }
import ./views/passage { PassageDialog }
import ./views/workings { WorkingsDialog }

const config = site.Config { base: "./" }

// Deleting a text can't be undone, so no handler does it unasked.
claim before library.remove(_) { dialog.confirm returned true }
claim before saved_texts.remove(_) { dialog.confirm returned true }
claim before labeling.forget_text(_) { dialog.confirm returned true }

// Nor can a trim.
claim before trimming.set_trim(_, _) { dialog.confirm returned true }

// Nor can a restore.
claim before restoring.restore(_) { dialog.confirm returned true }
claim before saved_labels.replace_all(_, _) { dialog.confirm returned true }

// Its labels are saved only after its texts, and the earlier texts go only after that.
claim before saved_labels.replace_all(_, _) { restoring.store_ahead returned true }
claim before restoring.keep_only(_) { saved_labels.replace_all returned true }
claim before saved_texts.keep_only(_) { saved_labels.replace_all returned true }

view Page() {
  <div
    class="page"
    tabindex="-1"
    on.mousedown={labeling.hold_rows_still()}
    on.focusin={labeling.move_to(none)}
    on.focusout={bursts.end()}
    on.compositionstart={bursts.end()}
    on.beforeinput={bursts.hear_before_edit(event)}
    on.input={bursts.hear_after_edit(event)}
    on.keydown={
      footer.hear_bulk_key(event)
      undo_keys.hear_outside_fields(event)
    }
  >
    <Masthead/>
    <main><Cautions/><Concordance/></main>
    <Footer/>
    <PassageDialog/>
    <WorkingsDialog/>
    <tooltips.Tooltips/>
    <toasts.ToastList/>
    <dialog.ConfirmDialog/>
  </div>
}
