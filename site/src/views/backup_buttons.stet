// Back up and Restore, and the questions that they ask.
import browser
import icons { Icon }
import locale
import widgets/dialog
import ../backup
import ../labeling
import ../library

pub view BackupButtons() {
  <button class="ghost" data-tip="Back up all your work to a file" on.click={back_up()}>
    <Icon name={icons.download}/> <span class="words">"Back up"</span>
  </button>
}

// A sentence for each kind of saved work that the page doesn't have.
fn gaps() -> List<Text> {
  var found = List<Text>()
  if library.is_loading { found.push("Your saved texts haven’t loaded yet.") }
  if library.is_incomplete { found.push("Some of your saved texts couldn’t be read.") }
  if labeling.is_incomplete { found.push("Some of your saved labels couldn’t be read.") }
  found
}

action back_up() {
  skip if running

  if not gaps().is_empty() {
    detail = "{gaps().join(" ")} The file would lack that work."
    if not await dialog.confirm("Back up only part of your work?", detail, accept: "Back up anyway") {
      return
    }
  }

  today = locale.local_date(Clock.now()) else panic("the clock is outside the calendar")
  Files.download(File([backup.write(library.gather_work())], "concordance-backup-{today}.json"))
}
