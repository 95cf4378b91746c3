// The wider passage round one occurrence, for when a line isn't enough to tell its sense.
import ../corpus { Passage }
import ../library
import ../rows { Row }
import ./panel { Panel }

const reach = 90
const word_id: HtmlName = "passage-word"

data Reading { title: Text, author: Text?, place: Text, passage: Passage }

var reading: Reading? = none

pub fn open(row: Row) {
  text = library.texts[row.hit.text]
  var passage = text.passage(row.hit.word, reach)
  if row.hit.word > reach { passage.before = "… {passage.before}" }
  if row.hit.word + reach + 1 < text.words.size { passage.after.add(" …") }
  place = "Word {(row.hit.word + 1).with_commas()} of {text.words.size.with_commas()}"
  @reading = Reading { title: row.title, author: library.author_at(row.hit.text), place, passage }
  Window.scroll_into_view(word_id)
}

pub view PassageDialog() {
  if @reading is some(reading) {
    <Panel title={reading.title} on.close={@reading = none}>
      if reading.author is some(name) { <p class="byline">"by {name}"</p> }
      <p class="passage" dir={reading.passage.direction()}>
        {reading.passage.before}
        <mark id={word_id}>{reading.passage.word}</mark>
        {reading.passage.after}
      </p>
      <small class="muted">{reading.place}</small>
    </Panel>
  }
}
