// A plain model of the page, for sessions.tests to compare it with. It's written from README.md,
// and shares no code with the page. A row is its position in `places`.

// Each text has both words, so that no search comes up empty.
pub const texts: [(Str, Str)] = [
  ("Ames", "far bank of far banks in"),
  ("Bell", "the bank of the bank in far banks of"),
  ("Cole", "the banks of far bank in old bank of it"),
]

pub data Place { title: Str, number: Int, before: Str, word: Str, after: Str }

pub const places: [Place] = [
  Place { title: "Ames", number: 2, before: "far", word: "bank", after: "of" },
  Place { title: "Ames", number: 5, before: "far", word: "banks", after: "in" },
  Place { title: "Bell", number: 2, before: "the", word: "bank", after: "of" },
  Place { title: "Bell", number: 5, before: "the", word: "bank", after: "in" },
  Place { title: "Bell", number: 8, before: "far", word: "banks", after: "of" },
  Place { title: "Cole", number: 2, before: "the", word: "banks", after: "of" },
  Place { title: "Cole", number: 5, before: "far", word: "bank", after: "in" },
  Place { title: "Cole", number: 8, before: "old", word: "bank", after: "of" },
]

pub data Mark { sense: Text = "", note: Text = "" }

pub data Filters {
  senses: Set<Text> = Set(),
  titles: Set<Text> = Set(),
  authors: Set<Text> = Set(),
  note: Text = "",
}

// `versions` has every row's label after each change, and `at` is the one that's current. `left`
// has the numbers that a trimmed text's first and last words had when it was whole.
pub data Model {
  versions: List<List<Mark>> = [List.filled(places.size, Mark {})],
  at: Int = 0,
  search: Text = "bank*",
  aside: Set<Text> = Set(),
  authors: Map<Text, Text> = Map(),
  left: Map<Text, (Int, Int)> = Map(),
  leaves_out: Text = "author",
  grouping: Text = "sense",
  filters: Filters = Filters {},
  folded: Set<Text> = Set(),
  ticked: Set<Int> = Set(),
}

pub fn Model.marks(self) -> List<Mark> { @versions[@at] }

pub fn Model.change(edit self, marks: List<Mark>) {
  @at += 1
  @versions = @versions[..@at] + [marks]
}

pub fn Model.set_filters(edit self, filters: Filters) {
  if filters != @filters { @ticked.clear() }
  @filters = filters
}

// A row that leaves the filters or the collection loses its tick. One that's folded away keeps it.
pub fn Model.drop_stray_ticks(edit self) {
  matching = @matching()
  @ticked.retain(row => matching.has(row))
}

pub fn Model.reload(edit self) {
  self = Model {
    versions: [@marks()],
    search: @search,
    aside: @aside,
    authors: @authors,
    left: @left,
    leaves_out: @leaves_out,
  }
}

pub fn Model.left_of(self, title: Str) -> (Int, Int) {
  @left.get(title) else (1, texts.filter(text => text.0 == title)[0].1.count(" ") + 1)
}

pub fn Model.words_before(self, row: Int) -> Int {
  places[row].number - @left_of(places[row].title).0
}

pub fn Model.words_after(self, row: Int) -> Int {
  @left_of(places[row].title).1 - places[row].number
}

// This is "" for a text with no author.
pub fn Model.author_of(self, title: Str) -> Text {
  (@authors.get(title) else "").lower_ascii().replace(" ", "")
}

pub fn Model.ticked_titles(self) -> List<Text> {
  texts.filter(text => not @aside.has(text.0)).map(text => copy text.0)
}

pub fn Model.has_authors(self) -> Bool { @ticked_titles().any(title => @author_of(title) != "") }

// The ticked texts that are left out with this one, and itself.
pub fn Model.kin_of(self, title: Str) -> List<Text> {
  if @leaves_out == "text" or @author_of(title) == "" { return [title] }
  @ticked_titles().filter(other => @author_of(other) == @author_of(title))
}

pub fn Model.spelling_of(self, title: Str) -> Text? {
  if @author_of(title) == "" { return none }
  @authors[try @ticked_titles().first_where(other => @author_of(other) == @author_of(title))]
}

fn Model.name_of(self, title: Str) -> Text {
  if @leaves_out == "text" or not @has_authors() { return title }
  @spelling_of(title) else "{title} (no author)"
}

pub fn Model.group_of(self, row: Int) -> Text {
  sense = @marks()[row].sense
  match @grouping {
    "sense" => if sense.is_empty() { "No sense yet" } else { sense }
    "word before" => if @words_before(row) == 0 { "Start of a text" } else { places[row].before }
    "word after" => if @words_after(row) == 0 { "End of a text" } else { places[row].after }
    else => "Every occurrence"
  }
}

pub fn Model.found(self) -> List<Int> {
  List.filled_by(places.size, row => Int(row)).filter(row => {
    not @aside.has(places[row].title)
      and @words_before(row) >= 0
      and @words_after(row) >= 0
      and (@search == "bank*" or @search == places[row].word)
  })
}

pub fn Model.matching(self) -> List<Int> {
  @found().filter(row => {
    mark = @marks()[row]
    (@filters.senses.is_empty() or @filters.senses.has(mark.sense))
      and (@filters.titles.is_empty() or @filters.titles.has(places[row].title))
      and (@filters.authors.is_empty() or @filters.authors.has(@author_of(places[row].title)))
      and mark.note.contains(@filters.note)
  })
}

pub fn Model.visible(self) -> List<Int> {
  @matching().filter(row => not @folded.has(@group_of(row)))
}

pub fn Model.targets(self) -> List<Int> {
  @visible().filter(row => @ticked.is_empty() or @ticked.has(row))
}

pub fn Model.groups(self) -> List<Text> { Set.of(@matching().map(row => @group_of(row))).keys() }

// A group's count, its two rates and what's left out, as its heading shows them.
pub fn Model.figures(self, group: Str) -> List<Text> {
  hits = @found().filter(row => @group_of(row) == group)
  shown = @matching().count(row => @group_of(row) == group)
  var shares = @ticked_titles().filter(title => @kin_of(title)[0] == title).map(title => {
    kin = @kin_of(title)
    length = kin.sum(other => @left_of(other).1 - @left_of(other).0 + 1)
    (hits.count(row => kin.has(places[row].title)), length, @name_of(title))
  })

  shares.sort_by(((count, length, _)) => (-count, length))
  count = if shown < hits.size { "{shown} of {hits.size}" } else { "{hits.size}" }
  [count, rate(shares), rate(shares[1..]), shares[0].2]
}

fn rate(shares: [(Int, Int, Text)]) -> Text {
  if shares.is_empty() { return "—" }
  (1000.0 * F64(shares.sum(it => it.0)) / F64(shares.sum(it => it.1))).to_fixed(2)
}
