// The arithmetic behind a heading, text by text.
import fields
import extra/data_table { column }
import ../library
import ../rates { Rate, SecondLook }
import ../sections { Section }
import ./panel { Panel }

data Share { position: Size, title: Text, hits: Size, words: Size, rate: Text }
Share is fields.Fields

data Workings { label: Text, look: SecondLook, shares: List<Share> }

var shown: Workings? = none

pub fn open(section: Section) {
  spread = section.look.spread
  shares = List.filled_by(spread.size, position => {
    rate = spread[position]
    Share {
      position,
      title: library.title_at(position),
      hits: rate.hits,
      words: rate.words,
      rate: rate.figure(),
    }
  })

  @shown = Workings { label: section.group.label, look: section.look, shares }
}

table meaning(verdict: rates.Verdict) -> Str {
  :nothing_to_compare => "There’s no other text to compare it with."
  :too_few            => "That’s too few hits to tell a habit from chance."
  :shared             => "No text has more than half of them."
  :leans              => "That’s most of them, though the other texts keep up at least half of the rate."
  :one_text           => "Without it the rate falls by more than half, so this may be one text’s habit."
}

pub view WorkingsDialog() {
  if @shown is some(shown) {
    look = shown.look
    biggest = shown.shares[look.biggest].title
    <Panel title="A second look at “{shown.label}”" on.close={@shown = none}>
      <p class="finding">
        <cite>{biggest}</cite>
        " has {look.biggest_hits().with_commas()} of the "
        "{look.whole.hits.with_noun("hit", "hits")}. {meaning(look.verdict())}"
      </p>
      <dl>
        <Sum label="All texts" rate={look.whole}/>
        <Sum label="Without {biggest}" rate={look.without}/>
      </dl>
      <Shares shares={shown.shares}/>
    </Panel>
  }
}

view Sum(label: Str, rate: Rate) {
  <div>
    <dt>{label}</dt>
    <dd><b>{rate.figure()}</b> " per 1,000"</dd>
    <dd class="sum">
      "{rate.hits.with_noun("hit", "hits")} in {rate.words.with_noun("word", "words")}"
    </dd>
  </div>
}

view Shares(shares: List<Share>) {
  live columns = [
    column("title", "Text", cell_class: "wrap"),
    column("hits", "Hits"),
    column("words", "Words"),
    column("rate", "Per 1,000", sortable: false, numeric: true),
  ]
  live table =
    data_table.table(shares, share => "{share.position}", @columns, default_sort: "-hits")

  <data_table.Table table={@table} label="Hits in each text" cards={false}/>
  if @table.page_count > 1 { <data_table.Footer table={@table}/> }
}
