// Back up and Restore, and the questions that they ask.
import browser
import icons { Icon }
import locale
import uploads
import widgets/dialog
import widgets/toasts
import ../backup { Work }
import ../library
import ../restoring
import ../saved_labels
import ../saved_texts

pub view BackupButtons() {
  var chosen: File? = none

  // Asked from the button's own handler, the question can be declined as if the page had moved on.
  task restore_chosen {
    run while @chosen is not none

    if @chosen.take() is some(file) { restore(file) }
  }

  <button class="ghost" data-tip="Back up all your work to a file" on.click={back_up()}>
    <Icon name={icons.download}/>"Back up"
  </button>
  <uploads.FileButton
    class="ghost"
    data-tip="Restore your work from a backup"
    accept=".json"
    multiple={false}
    on.files={@chosen = value.first()}
  >
    <Icon name={icons.upload}/>"Restore"
  </uploads.FileButton>
}

// A sentence for each kind of saved work that the page doesn't have.
fn gaps() -> List<Text> {
  var found = List<Text>()
  if saved_texts.is_loading { found.push("Your saved texts haven’t loaded yet.") }
  if saved_texts.is_incomplete { found.push("Some of your saved texts couldn’t be read.") }
  if saved_labels.is_incomplete { found.push("Some of your saved labels couldn’t be read.") }
  found
}

action back_up() {
  skip if running

  if not gaps().is_empty() {
    detail = "{gaps().join(" ")} The file would lack that work."
    if not await dialog.confirm(
      "Back up only part of your work?",
      detail,
      accept: "Back up anyway",
    ) {
      return
    }
  }

  today = locale.local_date(Clock.now()) else panic("the clock is outside the calendar")
  Files.download(File([backup.write(restoring.gather_work())], "concordance-backup-{today}.json"))
}

fn counts_of(work: Work) -> Text {
  labeled = work.labels.size.with_noun("labeled occurrence", "labeled occurrences")
  "{work.texts.size.with_noun("text", "texts")} of your own and {labeled}"
}

fn what_would_change(restored: Work) -> Text {
  var sentences: List<Text> = [
    "You now have {counts_of(restoring.gather_work())}.",
    "The file has {counts_of(restored)}.",
    "Both count the labels on the samples.",
  ]

  if not gaps().is_empty() { sentences.extend(gaps() + ["That work is replaced too."]) }
  "{sentences.join(" ")} This can’t be undone."
}

fn refuse(file: File, reason: Str) {
  toasts.show("{Files.name(file)} {reason}. Nothing was changed.", kind: :error, duration: 0s)
}

action restore(file: File) {
  queue if running

  text = await Files.read_text(file) else return refuse(file, "can’t be read as a whole backup")
  work = backup.read(text, library.sample_texts) catch flaw { return refuse(file, flaw.reason) }
  await until not saved_texts.is_loading
  question = "Replace all your texts and labels?"
  detail = what_would_change(work)
  if not await dialog.confirm(question, detail, accept: "Replace", is_destructive: true) { return }
  if await restoring.restore(work) {
    toasts.show("Restored {counts_of(work)}.", kind: :success)
  } else {
    refuse(file, "wasn’t restored, because this browser failed to store it")
  }
}
