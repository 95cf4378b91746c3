// Putting rows under headings, and giving each heading its second look.
import extra/data_table/showing { Group }
import ./contributors { Contributors }
import ./rates { Rate, SecondLook }
import ./rows { Row }

part proofs/sections

// `blank` heads the rows that have nothing to be grouped by.
pub table Grouping | label: Str    | blank: Str {
  nothing          | "Nothing"     | "Every occurrence"
  sense            | "Sense"       | "No sense yet"
  before           | "Word before" | "Start of a text"
  after            | "Word after"  | "End of a text"
}

// `group` has the rows that pass the filters. `look` counts the others too, since filtering for one
// text would otherwise make every group seem to be that text's habit.
pub data Section { group: Group, look: SecondLook }

pub fn Grouping.name_of(self, row: Row) -> Text {
  match self {
    :nothing => ""
    :sense => row.sense
    :before => row.left1
    :after => row.right1
  }
}

// `matching` has the positions of the rows that pass the filters, in the order that they're sorted
// in. The largest group comes first. The blank one stays last, so that it doesn't jump about while
// its rows are being labeled.
pub fn arrange(
  rows: [Row],
  matching: [Size],
  grouping: Grouping,
  among: Contributors,
  folded: Set<Text>,
) -> List<Section> {
  require every position in matching { position < rows.size }
  require every row in rows { row.hit.text < among.of_text.size }
  claim every position in matching {
    any section in result { section.group.name == grouping.name_of(rows[position]) }
  }

  claim every section in result {
    name = section.group.name
    section.group.positions == matching.filter(position => grouping.name_of(rows[position]) == name)
      and section.group.is_folded == folded.has(name)
  }

  // No heading comes twice, and so no row is drawn twice.
  claim result.all_distinct(section => section.group.name)
  claim if matching.all_distinct(it => it) {
    showing.open_rows(result.map(section => section.group)).all_distinct(it => it)
  }

  claim every section in result {
    is_spread(section.look.spread, section.group.name, rows, grouping, among)
  }

  claim every section in result { section.look == rates.second_look(section.look.spread) }

  names = rows.map(row => grouping.name_of(row))
  spreads = spread_by_name(rows, grouping, among)
  var sections = List<Section>()
  for name, positions in showing.groups(matching, names) {
    label: Text = if name.is_empty() { grouping.blank } else { name }
    group = Group { name, label, positions, is_folded: folded.has(name) }
    sections.push(Section { group, look: rates.second_look(spreads[name]) })
  }

  sections.sort_by(it => (it.group.name.is_empty(), -it.look.whole.hits, it.group.name[..]))
  prove sections.all_distinct(section => section.group.name)
  proof no_row_is_in_two_groups(sections.map(section => section.group), matching, names)
  sections
}

// What `arrange` says of each heading, in terms of its rows.
pub proof fn leaving_out_is_exact(
  look: SecondLook,
  name: Str,
  rows: [Row],
  grouping: Grouping,
  among: Contributors,
) {
  require among.all.size > 0 and is_spread(look.spread, name, rows, grouping, among)
  require look == rates.second_look(look.spread)

  // However the texts are shared out, the first rate has all of the group's rows and every word.
  claim look.whole.hits == rows.count(row => grouping.name_of(row) == name)
  claim look.whole.words == among.all.sum(it => it.words)

  // The second lacks exactly the rows and the words of the one that's left out.
  claim look.without.words == look.whole.words - among.all[look.biggest].words
  claim look.without.hits
    == look.whole.hits - rows.count(row => {
      among.of_text.get(row.hit.text) == look.biggest and grouping.name_of(row) == name
    })
}

pub fn spread_by_name(
  rows: [Row],
  grouping: Grouping,
  among: Contributors,
) -> Map<Text, List<Rate>> {
  require every row in rows { row.hit.text < among.of_text.size }
  claim every row in rows { result.has(grouping.name_of(row)) }
  claim every name, spread in result { is_spread(spread, name, rows, grouping, among) }

  var spreads = Map<Text, List<Rate>>()
  for at, row in rows {
    invariant every done in rows[..at] { spreads.has(grouping.name_of(done)) }
    invariant every name, counted in spreads {
      is_spread(counted, name, rows[..at], grouping, among)
    }

    edit spread = spreads.get_or_insert_by(grouping.name_of(row), () => among.all.map(it => Rate {
      hits: 0,
      words: it.words,
    }))

    spread[among.of_text[row.hit.text]].hits += 1
  }

  spreads
}

// Every contributor is there with all its words, and with a hit for each of its rows in the group.
spec fn is_spread(
  spread: [Rate],
  name: Str,
  rows: [Row],
  grouping: Grouping,
  among: Contributors,
) -> Bool {
  spread.size == among.all.size
    and spread.sum(rate => rate.hits) == rows.count(row => grouping.name_of(row) == name)
    and spread.sum(rate => rate.words) == among.all.sum(it => it.words)
    and every position, rate in spread {
      rate.words == among.all[position].words
        and rate.hits == rows.count(row => {
          among.of_text.get(row.hit.text) == position and grouping.name_of(row) == name
        })
    }
}
