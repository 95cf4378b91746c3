// The arithmetic behind a heading, text by text or author by author.
import fields
import extra/data_table { column }
import ../contributors { Unit }
import ../outline
import ../rates { Rate, SecondLook }
import ../sections { Section }
import ./panel { Panel }

data Share { position: Size, name: Text, hits: Size, words: Size, rate: Text }
Share is fields.Fields

data Workings { label: Text, unit: Unit, look: SecondLook, shares: List<Share> }

var shown: Workings? = none

pub fn open(section: Section) {
  spread = section.look.spread
  shares = List.filled_by(spread.size, position => {
    rate = spread[position]
    Share {
      position,
      name: outline.name_at(position),
      hits: rate.hits,
      words: rate.words,
      rate: rate.figure(),
    }
  })

  @shown = Workings { label: section.group.label, unit: outline.unit, look: section.look, shares }
}

fn meaning(verdict: rates.Verdict, unit: Unit) -> Text {
  match verdict {
    :nothing_to_compare => "There’s no other {unit.noun} to compare it with."
    :too_few => "That’s too few hits to tell a habit from chance."
    :shared => "No {unit.noun} has more than half of them."
    :leans =>
      "That’s most of them, though the other {unit.plural} keep up at least half of the rate."
    :one_text => {
      left_out = if unit == :author { "that author" } else { "it" }
      "Without {left_out} the rate falls by more than half, so this may be one {unit.noun}’s habit."
    }
  }
}

pub view WorkingsDialog() {
  if @shown is some(shown) {
    look = shown.look
    biggest = shown.shares[look.biggest].name
    <Panel title="A second look at “{shown.label}”" on.close={@shown = none}>
      <p class="finding">
        <cite>{biggest}</cite>
        " has {look.biggest_hits().with_commas()} of the "
        "{look.whole.hits.with_noun("hit", "hits")}. {meaning(look.verdict(), shown.unit)}"
      </p>
      <dl>
        <Sum label="All texts" rate={look.whole}/>
        <Sum label="Without {biggest}" rate={look.without}/>
      </dl>
      <Shares shares={shown.shares} unit={shown.unit}/>
    </Panel>
  }
}

view Sum(label: Str, rate: Rate) {
  <div>
    <dt>{label}</dt>
    <dd><b>{rate.figure()}</b> " per 1,000"</dd>
    <dd class="sum">
      "{rate.hits.with_noun("hit", "hits")} in {rate.words.with_noun("word", "words")}"
    </dd>
  </div>
}

view Shares(shares: List<Share>, unit: Unit) {
  live columns = [
    column("name", unit.label, cell_class: "wrap"),
    column("hits", "Hits"),
    column("words", "Words"),
    column("rate", "Per 1,000", sortable: false, numeric: true),
  ]
  live table =
    data_table.table(shares, share => "{share.position}", @columns, default_sort: "-hits")

  <data_table.Table table={@table} label="Hits in each {unit.noun}" cards={false}/>
  if @table.page_count > 1 { <data_table.Footer table={@table}/> }
}
