// What's laid out for reading: the search, and the order and filters of its rows.
import storage
import text_search
import extra/data_table { Column, FilterOption, Sort, column }
import ./authors
import ./authorship
import ./corpus { Corpus }
import ./labeling
import ./library
import ./repeats
import ./rows { Neighbor, Row }
import ./samples
import ./search
import ./text_ticks
import ./trimming

// `unlisted` counts the hits of a search that has too many to give them rows.
data Found { rows: List<Row> = [], unlisted: Size = 0 }

live last_search = storage.slot<Text>("search", samples.word)

pub var searched = @last_search.value
var arrangement = data_table.Query {}

pub live problem = search.problem_with(@searched)
live found = find(library.texts, @searched)
pub live unlisted = @found.unlisted
pub live repeated_text = repeats.find(@found.rows)
pub live all_rows = rows.labeled(@found.rows, labeling.notebook.labels())

live senses =
  Set.of(@all_rows.map(row => row.sense)).keys().filter(it => not it.is_empty()).sorted()

// A sense that's ticked stays on offer when its last row is relabeled. Otherwise the table would
// drop that filter, and show every row.
live sense_choices =
  sense_options(@all_rows.map(row => row.sense_tag) + @arrangement.filter_values("sense_tag"))

live text_choices =
  library.texts.map(text => FilterOption { value: text.source.id, label: text.source.title })

live author_choices = author_options(authorship.ticked_authors, authorship.authorless_count > 0)
live all_columns = columns(@sense_choices, @text_choices, @author_choices)

pub live table = data_table.table(
  @all_rows,
  row => row.id,
  @all_columns,
  @arrangement,
  is_paged: false,
  selectable: true,
  on.query: @arrangement = value,
)

pub live is_filtered = @arrangement.is_filtered()
pub live sorted_neighbor = Neighbor.from_name(@table.sort?.field else "")

// A filter for a text or an author that has gone would hide every row, and couldn't be unticked.
task clear_filters_for_new_texts {
  restart on @text_choices, authorship.attributions, trimming.trims

  clear_filters()
}

task clear_after_restore {
  restart on text_ticks.restore_id

  clear_filters()
  @table.clear_selection()
}

fn find(texts: Corpus, typed: Str) -> Found {
  query = search.parse(typed) catch _ { return Found {} }
  listed = rows.find(texts, query) catch too_many { return Found { unlisted: too_many.hits } }
  Found { rows: listed }
}

fn sense_options(tags: [Text]) -> List<FilterOption> {
  Set.of(tags).keys().sorted().map(tag => {
    sense = tag.trim_prefix(rows.tag_mark)
    FilterOption { value: tag, label: if sense.is_empty() { "No sense yet" } else { sense } }
  })
}

fn author_options(names: [Text], has_authorless: Bool) -> List<FilterOption> {
  var options =
    names.map(name => FilterOption { value: rows.author_tag(authors.key_of(name)), label: name })

  if has_authorless {
    options.push(FilterOption { value: rows.author_tag(none), label: "No author" })
  }

  options
}

// The hidden columns are only there to be sorted or filtered by.
fn columns(tags: [FilterOption], texts: [FilterOption], names: [FilterOption]) -> List<Column> {
  named: List<Column> = [
    column("source_id", "Text", sortable: false, options: texts, searchable: false),
    column("line.word", "Line", also_shows: ["line.before", "line.after"]),
    column("sense", "Sense"),
    column("sense_tag", "Sense", options: tags, hidden: true, searchable: false),
    column("author_tag", "Author", options: names, hidden: true, searchable: false),
    column("note", "Note"),
  ]

  named + Neighbor.all.map(it => column(it.name, it.label, hidden: true, searchable: false))
}

// Returns the senses in use that could complete what's been typed.
pub fn senses_like(typed: Str) -> List<Text> {
  start = text_search.fold(typed)
  @senses.filter(sense => sense != typed and text_search.fold(sense).starts_with(start))
}

// The filters were chosen for the last word, and would hide this one's rows.
pub fn look_up(typed: Str) {
  @searched = typed.trim()
  @last_search.set(@searched)
  clear_filters()
  @table.clear_selection()
}

pub fn clear_filters() { @arrangement = @arrangement.unfiltered() }

// The first press sorts from A to Z, the second from Z to A, and the third goes back to text order.
pub fn sort_by(neighbor: Neighbor) {
  is_descending = @sorted_neighbor == neighbor
  if is_descending and @table.sort?.is_descending == true { return sort_as_written() }
  @table.sort_by_each(neighbor.with_tiebreaks().map(it => Sort { field: it.name, is_descending }))
}

pub fn sort_as_written() { @table.sort_by(none) }
