// The table, or a sentence that says why there's nothing to put in it.
import extra/data_table
import ../desk
import ../library
import ../outline
import ../rows
import ../saved_texts
import ./column_heads { ColumnHead }
import ./heading { Heading }
import ./occurrence { Occurrence }
import ./summary { Summary }
import ./toolbar { Toolbar }

pub view Concordance() {
  match desk.problem {
    _ if saved_texts.is_loading => <Notice title="One moment">
      "Your texts are being opened."
    </Notice>
    _ if library.texts.is_empty() => <Notice title="No texts to search">
      "Press “Your texts” to paste your own, or to tick the samples."
    </Notice>
    some(:blank) => <Notice title="Type a word above">
      "Each place where it occurs will get a row."
    </Notice>
    some(:not_one_word(term)) => <Notice title="“{term}” isn’t one word">
      "Spaces and hyphens split words. Find one of them, and then filter the rows by the other. To "
      "find several words at once, put commas between them."
    </Notice>
    none if desk.unlisted > 0 => <Notice title="Too many to list">
      "“{desk.searched}” has {desk.unlisted.with_commas()} occurrences, and the table holds "
      "{rows.max_rows.with_commas()}. Narrow the search, or untick some texts."
    </Notice>
    none if desk.all_rows.is_empty() => <Notice title="No “{desk.searched}” here">
      "It isn’t among the {library.word_count.with_noun("word", "words")} of these texts. A star "
      "finds longer forms too, as in walk*."
    </Notice>
    none => <Lines/>
  }
}

view Notice(title: Str, children: view()) {
  <section class="notice" role="status"><h2>{title}</h2><p>children()</p></section>
}

view Lines() {
  <Summary/>
  <Toolbar/>
  <data_table.Table
    table={desk.table}
    label="Concordance"
    cards={false}
    id={outline.box_id}
    class="concordance"
  >
    view header(index, column) { <ColumnHead index={index} column={column}/> }
    view body() {
      for line in outline.lines key outline.key_of(line) row_height 28 {
        match line {
          :heading(part) => <Heading section={outline.parts[part]}/>
          :row(position) => <Occurrence row={desk.all_rows[position]}/>
        }
      }
    }
  </data_table.Table>
}
