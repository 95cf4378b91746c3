// The wider passage round one occurrence, for when a line isn't enough to tell its sense. Her own
// texts are trimmed from here.
import widgets/dialog
import widgets/toasts
import ../authorship
import ../corpus { Indexed, Matter, Passage }
import ../library
import ../rows { Row }
import ../samples
import ../trimming
import ./panel { Panel }

const reach = 90
const word_id: HtmlName = "passage-word"

data Reading { text: Frozen<Indexed>, position: Size, author: Text?, place: Text, passage: Passage }

var reading: Reading? = none

// Otherwise it would go on showing words that another tab has cut.
task close_when_outdated {
  run while @reading is some(reading) and not trimming.still_has(reading.text.source)

  @reading = none
}

pub fn open(row: Row) {
  text = library.texts[row.hit.text]
  var passage = text.passage(row.hit.word, reach)
  if row.hit.word > reach { passage.before = "… {passage.before}" }
  if row.hit.word + reach + 1 < text.words.size { passage.after.add(" …") }
  place = "Word {(row.hit.word + 1).with_commas()} of {text.words.size.with_commas()}"
  author = authorship.author_at(row.hit.text)
  @reading = Reading { text, position: row.hit.word, author, place, passage }
  Window.scroll_into_view(word_id)
}

fn Reading.can_cut(self, matter: Matter) -> Bool {
  not samples.ids.has(@text.source.id) and @text.count_beyond(@position, matter) > 0
}

action cut(asked: Reading, matter: Matter) {
  skip if running

  source = asked.text.source
  count = asked.text.count_beyond(asked.position, matter).with_noun("word", "words")
  question = "{matter.verb} “{source.title}” at “{asked.passage.word}”?"
  detail = "This cuts the {count} {matter.side} it, with any senses and notes there. "
    + "Undo doesn’t bring cut words back."
  if not await dialog.confirm(question, detail, accept: "Cut {count}", is_destructive: true) {
    return
  }

  @reading = none
  if not trimming.set_trim(source, asked.text.trim_at(asked.position, matter)) {
    notice = "“{source.title}” was changed in another tab, so nothing was cut here."
    toasts.show(notice, kind: :error, duration: 0s)
  }
}

pub view PassageDialog() {
  if @reading is some(reading) {
    <Panel title={reading.text.source.title} on.close={@reading = none}>
      if reading.author is some(name) { <p class="byline">"by {name}"</p> }
      <p class="passage" dir={reading.passage.direction()}>
        {reading.passage.before}
        <mark id={word_id}>{reading.passage.word}</mark>
        {reading.passage.after}
      </p>
      <div class="foot">
        <small class="muted">{reading.place}</small>
        <div class="cuts">
          for matter in Matter.all {
            if not reading.can_cut(matter) { continue }
            <button class="small" on.click={cut(reading, matter)}>
              "{matter.verb} the text here"
            </button>
          }
        </div>
      </div>
    </Panel>
  }
}
