// What's laid out for reading: the search and its rows.
import extra/data_table { column }
import ./corpus
import ./labeling
import ./library
import ./rows { Row }
import ./samples
import ./search

pub var searched: Text = samples.word

pub live problem = search.problem_with(@searched)
live found = find(library.texts, @searched)
pub live all_rows = rows.labeled(@found, labeling.notebook.labels())

live columns = [
  column("title", "Text"),
  column("line.word", "Line", also_shows: ["line.before", "line.after"]),
  column("sense", "Sense"),
  column("note", "Note"),
]

pub live table = data_table.table(@all_rows, row => row.id, @columns, is_paged: false)

fn find(texts: corpus.Corpus, typed: Str) -> List<Row> {
  query = search.parse(typed) catch _ { return [] }
  search.find(texts, query).map(hit => rows.of_hit(texts, hit))
}

pub fn look_up(typed: Str) { @searched = typed.trim() }
