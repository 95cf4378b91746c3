// How the page splits words and counts them, for someone who has to defend the figures.
import ../rates
import ../rows
import ../strip
import ../words
import ./panel { Panel }

pub view MethodDialog(on.close) {
  <Panel title="How words are split and counted" is_broad={true} on.close={on.close()}>
    <div class="halves"><Splitting/><Counting/></div>
  </Panel>
}

view Splitting() {
  var sentence = "The keeper’s lamp-light, at 4.30—CAFÉ!"
  live found = words.split(@sentence)

  <section>
    <h3>"Words"</h3>
    <p>
      "A word is a run of letters or digits. An apostrophe inside it holds it together, so "
      <i>"light’s"</i> " is one word, and isn’t " <i>"light"</i> ". Hyphens and all other "
      "punctuation split words. Case doesn’t count, and accents do. A language that’s written "
      "without spaces needs them put in first."
    </p>
    <p>
      "A neighbor is simply the next word, even across a full stop, but never one from another "
      "text. Titles aren’t counted."
    </p>
    <label>"Try a sentence" <input value={edit @sentence}/></label>
    <ul aria-label="Its words">
      for word in @found key word.start { <li>{word.form}</li> }
    </ul>
    <h3>"Searching and filtering"</h3>
    <p>
      "A search finds whole words. Use commas for several, as in " <i>"light, lit"</i> ", and a "
      "star for any letters, as in " <i>"light*"</i> ". The filter finds parts of words too, in a "
      "row’s sense, its note and the {rows.reach} words on each side."
    </p>
    <p>
      "A search takes ς for σ and ß for ss, as capitals do. It takes I for the capital of both i "
      "and the Turkish ı, though sorts and headings take it for i."
    </p>
    <h3>"Labels"</h3>
    <p>
      "Type in a row, and press Enter for the next one, or Escape to take it back. A bulk label "
      "goes on the rows that you can scroll to, and never on one that’s filtered out or folded "
      "away. Tick rows to narrow it further."
    </p>
    <p>"Your texts and labels are kept only in this browser, so press “Back up” now and then."</p>
  </section>
}

view Counting() {
  <section>
    <h3>"The second look"</h3>
    <p>
      "A heading’s strip has a bar for each text’s hits. The first rate is the group’s hits per "
      "1,000 words of the whole collection. The second leaves out the text with the most hits: "
      "both its hits and its words. In a tie the shorter text goes, which is the harder test. "
      "Filters hide rows, and never change a rate. Where a strip would have over {strip.max_bars} "
      "bars, neighbors share one, as tall as the tallest of them."
    </p>
    <p>
      "A group " <i>"leans on"</i> " a text that has more than half of its hits. It’s "
      <i>"mostly"</i> " that text if its rate also falls by more than half. Fewer than "
      "{rates.min_hits_to_judge} hits aren’t judged. This is a reason to reread, and not a test "
      "of significance."
    </p>
    <h3>"Trimming"</h3>
    <p>
      "A title page, a preface or a license counts as the author’s until you cut it. Press the word "
      "in a row of your own text, and then “Start the text here” or “End the text here”. Every "
      "count and rate is then as if the text had only ever had what’s left. Those words keep their "
      "labels, and are numbered from 1. Undo doesn’t bring cut words back."
    </p>
    <h3>"Authors"</h3>
    <p>
      "Two works by one author would vouch for each other, so give them their author in “Your "
      "texts”. “Leave out” then offers Author and Text. With Author, an author’s ticked texts count "
      "as one, including those with no hits. The strip has a bar for each author, and the second "
      "rate leaves out the one with the most hits. In a tie the one with fewer words goes, and then "
      "the earlier in the list. Counts and first rates stay the same."
    </p>
    <p>
      "Names that differ only in case or spacing are one author, and accents and punctuation count. "
      "A text with no author stands alone."
    </p>
  </section>
}
