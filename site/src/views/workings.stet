// The arithmetic behind a heading, text by text or author by author.
import fields
import extra/data_table { column }
import ../contributors { Unit }
import ../figures
import ../library
import ../outline
import ../rates { Rate, SecondLook }
import ../sections { Section }
import ./panel { Panel }

data Share { position: Size, name: Text, hits: Size, words: Size, rate: Text }
Share is fields.Fields

// `works` has the texts that are listed under an author, by that author's position.
data Workings {
  label: Text,
  unit: Unit,
  look: SecondLook,
  shares: List<Share>,
  works: Map<Size, List<Share>>,
}

var shown: Workings? = none

pub fn open(section: Section) {
  look = section.look
  @shown = Workings {
    label: section.group.label,
    unit: outline.unit,
    look,
    shares: List.filled_by(
      look.spread.size,
      at => share_of(at, outline.name_at(at), look.spread[at]),
    ),
    works: if outline.unit == :author { works_in(section) } else { Map() },
  }
}

fn share_of(position: Size, name: Text, rate: Rate) -> Share {
  Share { position, name, hits: rate.hits, words: rate.words, rate: figures.of(rate) }
}

// A text with no author already has a line of its own.
fn works_in(section: Section) -> Map<Size, List<Share>> {
  var works = Map<Size, List<Share>>()
  for text, rate in outline.spread_by_text(section.group.name) {
    source = library.texts[text].source
    if source.author is none { continue }
    works.get_or_insert(outline.among.of_text[text], []).push(share_of(text, source.title, rate))
  }

  works
}

fn meaning(verdict: rates.Verdict, unit: Unit) -> Text {
  match verdict {
    :nothing_to_compare => "There’s no other {unit.noun} to compare it with."
    :too_few => "That’s too few hits to tell a habit from chance."
    :shared => "No {unit.noun} has more than half of them."
    :leans =>
      "That’s most of them, though the other {unit.plural} keep up at least half of the rate."
    :mostly_one => {
      left_out = if unit == :author { "that author" } else { "it" }
      "Without {left_out} the rate falls by more than half, so this may be one {unit.noun}’s habit."
    }
  }
}

pub view WorkingsDialog() {
  if @shown is some(shown) {
    look = shown.look
    biggest = shown.shares[look.biggest].name
    <Panel title="A second look at “{shown.label}”" on.close={@shown = none}>
      <p class="finding">
        <cite>{biggest}</cite>
        " has {look.biggest_hits().with_commas()} of the "
        "{look.whole.hits.with_noun("hit", "hits")}. {meaning(look.verdict(), shown.unit)}"
      </p>
      <dl>
        <Sum label="All texts" rate={look.whole}/>
        <Sum label="Without {biggest}" rate={look.without}/>
      </dl>
      <Shares shares={shown.shares} works={shown.works} unit={shown.unit}/>
    </Panel>
  }
}

view Sum(label: Str, rate: Rate) {
  <div>
    <dt>{label}</dt>
    <dd><b>{figures.of(rate)}</b> " per 1,000"</dd>
    <dd class="sum">
      "{rate.hits.with_noun("hit", "hits")} in {rate.words.with_noun("word", "words")}"
    </dd>
  </div>
}

view Shares(shares: List<Share>, works: Map<Size, List<Share>>, unit: Unit) {
  live columns = [
    column("name", unit.label, cell_class: "wrap"),
    column("hits", "Hits"),
    column("words", "Words"),
    column("rate", "Per 1,000", sortable: false, numeric: true),
  ]
  live table =
    data_table.table(shares, share => "{share.position}", @columns, default_sort: "-hits")

  <data_table.Table table={@table} label="Hits in each {unit.noun}" cards={false}>
    view row(index, row) {
      <data_table.TableRow table={@table} index={index} row={row}/>
      for work in works.get(row.record.position) else [] key work.position {
        <WorkLine work={work}/>
      }
    }
  </data_table.Table>
  if @table.page_count > 1 { <data_table.Footer table={@table}/> }
}

view WorkLine(work: Share) {
  <tr class="work">
    <td class="wrap"><cite>{work.name}</cite></td>
    <td class="number">{work.hits.with_commas()}</td>
    <td class="number">{work.words.with_commas()}</td>
    <td class="number">{work.rate}</td>
  </tr>
}
