// Drawn sessions of work, in which the page has to agree with a plain model after every step.
import csv
import random { Rng }
import test_tabs { BrowserTab, css, open_tab }
import ./helpers {
  add_texts, bar_field, filter_by, find_word, note_at, one_of, sense_at, set_authors,
}
import ./model { Filters, Mark, Model, places }

with test_tabs

type Ending = enter | click_away | escape | reload

// An Int picks one of the rows, groups or texts that are there at the time.
type Step =
  | write(Int, sense: Text, has_note: Bool, Ending)
  | label_many(sense: Text)
  | undo(times: Int)
  | redo(times: Int)
  | tick(Int)
  | sort(Text)
  | group(Text)
  | fold(Int)
  | filter(Filtering)
  | search(Text)
  | toggle_text(Int)
  | set_author(Int, name: Text)
  | leave_out(Text)
  | trim(Int, is_start: Bool)

type Filtering = by_sense(Int) | by_text(Int) | by_author(Int) | by_note | show_all

// Edits are common and reloads are rare, so that there's a history to undo.
fn draw_step(edit rng: Rng) -> Step {
  number = rng.below(840)
  sense = one_of(edit rng, ["", "river", "money", "tilt"])
  match rng.below(40) {
    0..=4 => :write(number, sense, rng.chance(0.5), :enter)
    5..=7 => :write(number, sense, rng.chance(0.5), :click_away)
    8 => :write(number, sense, rng.chance(0.5), :escape)
    9 => :write(number, sense, rng.chance(0.5), :reload)
    10..=15 => :label_many(sense)
    16..=19 => :undo(1 + number % 3)
    20..=22 => :redo(1 + number % 3)
    23..=25 => :tick(number)
    26..=27 => :sort(one_of(edit rng, ["the word before", "the word after", "sense", "note"]))
    28..=29 => :group(one_of(edit rng, ["nothing", "sense", "word before", "word after"]))
    30..=31 => :fold(number)
    32 => :filter(:by_sense(number))
    33 => :filter(:by_text(number))
    34 => :filter(:by_note)
    35 => :filter(:show_all)
    36..=37 => :search(one_of(edit rng, ["bank*", "bank", "banks"]))
    else => :toggle_text(number)
  }
}

// Left to chance, a session spends most of its time with few rows, all in one group. So each round
// of it starts by bringing the rows back, and every other one by folding some away.
fn draw_session(edit rng: Rng) -> List<Step> {
  var steps = List<Step>()
  for round in 0..6 {
    steps.push(:search("bank*"))
    if round % 2 == 1 { steps.extend([:group("word before"), :fold(rng.below(6))]) }
    for _ in 0..10 { steps.push(draw_step(edit rng)) }
  }

  steps
}

fn draw_author(edit rng: Rng) -> Step {
  :set_author(rng.below(3), one_of(edit rng, ["", "Le Fay", "LEFAY", "le fay", "Bell"]))
}

// Every other step is about authors, and the rest are those of any session.
fn draw_session_with_authors(edit rng: Rng) -> List<Step> {
  var steps: List<Step> = [:set_author(0, "Le Fay"), :set_author(2, "LEFAY"), :group("word after")]
  for _ in 0..20 {
    steps.push(match rng.below(6) {
      0..=2 => draw_author(edit rng)
      3..=4 => :filter(:by_author(rng.below(840)))
      else => :leave_out(one_of(edit rng, ["author", "author", "text"]))
    })

    steps.push(draw_step(edit rng))
  }

  steps
}

// Each round labels every row, so that a trim has labels to misplace and steps to undo.
fn draw_session_with_trims(edit rng: Rng) -> List<Step> {
  var steps: List<Step> = [:set_author(0, "Le Fay"), :set_author(2, "LEFAY")]
  for round in 0..4 {
    is_start = round % 2 == 0
    steps.extend([:search("bank*"), :label_many(one_of(edit rng, ["river", "money"]))])
    steps.push(:group(if is_start { "word before" } else { "word after" }))
    for _ in 0..3 { steps.push(draw_step(edit rng)) }
    steps.push(:trim(rng.below(840), is_start))
    for _ in 0..3 { steps.push(draw_step(edit rng)) }
  }

  steps
}

fn pick<T: Copy>(choices: [T], number: Int) -> T? {
  if choices.is_empty() { none } else { choices[number % choices.size] }
}

fn toggle<T: Key + Copy>(edit chosen: Set<T>, item: T) {
  from item

  if chosen.has(item) { chosen.swap_remove(item) } else { chosen.add(item) }
}

fn name_of(state: Model, row: Int) -> Text {
  "word {state.words_before(row) + 1} of {places[row].title}"
}

fn bulk_button(state: Model) -> Text {
  kind = if state.ticked.is_empty() { "visible" } else { "ticked" }
  "Label {state.targets().size.with_noun("{kind} row", "{kind} rows")}"
}

fn write_in_row(tab: BrowserTab, edit state: Model, row: Int, mark: Mark, ending: Ending) {
  (word, title) = (state.words_before(row) + 1, places[row].title)
  tab.type(sense_at(word, title: title), mark.sense)
  tab.type(note_at(word, title: title), mark.note)

  // `type` empties a field without a key, which would leave the old note's tooltip to take Escape.
  if mark.note.is_empty() { tab.press("backspace") }
  var marks = state.marks()
  marks[row] = mark
  if ending != :escape and marks != state.marks() { state.change(marks) }
  match ending {
    :enter => tab.press("enter")
    :click_away => tab.click(css("h1"))
    :escape => tab.press("escape")
    :reload => {
      tab.reload()
      state.reload()
    }
  }
}

fn label_many(tab: BrowserTab, edit state: Model, sense: Str) {
  if state.targets().is_empty() or (sense.is_empty() and state.ticked.is_empty()) { return }
  tab.type(bar_field, sense)
  tab.click(if sense.is_empty() { "Clear their senses" } else { bulk_button(state) })
  var marks = state.marks()
  for row in state.targets() { marks[row].sense = sense }
  state.change(marks)
  state.ticked.clear()
}

fn filter(tab: BrowserTab, edit state: Model, filtering: Filtering) {
  var filters = copy state.filters
  match filtering {
    :by_sense(number) => {
      sense = state.marks()[pick(state.found(), number) else return].sense
      filter_by(tab, "Sense", if sense.is_empty() { "No sense yet" } else { sense })
      toggle(edit filters.senses, sense)
    }
    :by_text(number) => {
      title: Text = places[pick(state.found(), number) else return].title
      filter_by(tab, "Text", title)
      toggle(edit filters.titles, title)
    }
    :by_author(number) => {
      if not state.has_authors() { return }
      title = places[pick(state.found(), number) else return].title
      filter_by(tab, "Author", state.spelling_of(title) else "No author")
      toggle(edit filters.authors, state.author_of(title))
    }
    :by_note => {
      filters.note = if filters.note.is_empty() { "odd" } else { "" }
      tab.type("Filter rows", filters.note)
    }
    :show_all => {
      if filters != Filters {} { tab.click("Show all") }
      filters = Filters {}
    }
  }

  state.set_filters(filters)
}

// The last text stays whole, so that no search comes up empty.
fn trim_at_row(tab: BrowserTab, edit state: Model, number: Int, is_start: Bool) {
  row = pick(state.visible().filter(it => places[it].title != "Cole"), number) else return
  count = if is_start { state.words_before(row) } else { state.words_after(row) }
  button = if is_start { "Start the text here" } else { "End the text here" }
  field = sense_at(state.words_before(row) + 1, title: places[row].title)
  tab.click(css("tr:has([aria-label='{field}']) .keyword"))
  expect tab.is_visible(button) == (count > 0)
  if count == 0 { return tab.click("Close") }
  tab.click(button)
  tab.click("Cut {count.with_noun("word", "words")}")
  (first, last) = state.left_of(places[row].title)
  here = places[row].number
  state.left[places[row].title] = if is_start { (here, last) } else { (first, here) }
  state.set_filters(Filters {})
}

fn take_step(tab: BrowserTab, edit state: Model, step: Step) {
  match step {
    :write(number, sense, has_note, ending) => {
      row = pick(state.visible(), number) else return
      mark = Mark { sense: sense, note: if has_note { "odd" } else { "" } }
      write_in_row(tab, edit state, row, mark, ending)
    }
    :label_many(sense) => label_many(tab, edit state, sense)
    :undo(times) => for _ in 0..min(times, state.at) {
      tab.click("Undo")
      state.at -= 1
    }
    :redo(times) => for _ in 0..min(times, state.versions.size - 1 - state.at) {
      tab.click("Redo")
      state.at += 1
    }
    :tick(number) => {
      row = pick(state.visible(), number) else return
      tab.click("Select {name_of(state, row)}")
      toggle(edit state.ticked, row)
    }
    :sort(sorting) => tab.click("Sort by {sorting}")
    :group(grouping) => {
      tab.click("Group by {grouping}")
      had_only_headings = state.visible().is_empty() and not state.groups().is_empty()
      state.grouping = grouping
      state.folded.clear()
      if had_only_headings {
        state.folded = Set.of(state.found().map(row => state.group_of(row)))
      }
    }
    :fold(number) => {
      group = pick(state.groups(), number) else return
      tab.click("Rows of {group}")
      toggle(edit state.folded, group)
    }
    :filter(filtering) => filter(tab, edit state, filtering)
    :search(search) => {
      find_word(tab, search)
      state = Model { ..state, search, filters: Filters {}, folded: Set(), ticked: Set() }
    }
    :toggle_text(number) => {
      // The last text always stays, and moves up as the others go.
      title: Text = model.texts[number % 2].0
      tab.click("Your texts")
      tab.click("Include {title}")
      tab.click("Close")
      toggle(edit state.aside, title)
      state.set_filters(Filters {})
    }
    :set_author(number, name) => {
      title: Text = model.texts[number].0
      set_authors(tab, [(title, name)])
      if name != (state.authors.get(title) else "") { state.set_filters(Filters {}) }
      state.authors[title] = name
    }
    :leave_out(unit) => if state.has_authors() {
      tab.click("Leave out {unit}")
      state.leaves_out = unit
    }
    :trim(number, is_start) => trim_at_row(tab, edit state, number, is_start)
  }
}

// Each drawn row's two fields, as `screen` writes them, from the row's name on.
fn drawn_rows(tab: BrowserTab) -> List<Text> {
  screen = tab.screen()
  screen.lines().filter_map(line => "word {try line.cut_text("<Sense for word ").1}")
}

fn check(tab: BrowserTab, state: Model) {
  marks = state.marks()
  expected = state.visible().map(row => {
    "{name_of(state, row)}: \"{marks[row].sense}\"> <Note for {name_of(state, row)}: \"{marks[row].note}\">"
  })

  expect drawn_rows(tab).sorted() == expected.sorted()
  expect tab.texts(css("footer .primary")) == [bulk_button(state)]
  expect tab.is_enabled("Undo") == (state.at > 0)
  expect tab.is_enabled("Redo") == (state.at < state.versions.size - 1)
  groups = tab.texts(css(".name"))
  expect groups.sorted() == state.groups().sorted()
  expect tab.texts(css(".heading .count, .rates b, .without cite"))
    == groups.flat_map(it => state.figures(it))
}

// Reloads are rare, so this makes sure that every other step is saved too.
fn check_saved(tab: BrowserTab, state: Model) {
  saved = tab.stored(:unsent, "labels") else ""
  for typed in ["river", "money", "tilt", "odd"] {
    expect saved.count("\"{typed}\"")
      == state.marks().count(it => it.sense == typed or it.note == typed)
  }
}

fn check_copy(tab: BrowserTab, state: Model) {
  if state.visible().is_empty() { return }
  tab.click("Copy out")
  tab.click("Copy {state.visible().size.with_noun("visible row", "visible rows")}")
  copied = csv.rows(tab.copied() else "", '\t')[1..].map(cells => {
    name = "word {cells[1]} of {cells[0]}"
    "{name}: \"{cells[5]}\"> <Note for {name}: \"{cells[6]}\">"
  })

  expect copied == drawn_rows(tab)
}

fn take_steps(tab: BrowserTab, edit state: Model, steps: [Step]) {
  for step in steps {
    take_step(tab, edit state, step)
    state.drop_stray_ticks()
    check(tab, state)
    check_saved(tab, state)
  }
}

fn play(steps: [Step]) -> ignorable Model {
  tab = open_tab("/")
  add_texts(tab, model.texts)
  var state = Model {}
  find_word(tab, state.search)
  take_steps(tab, edit state, steps)
  check_copy(tab, state)

  // Bring back every hidden row, and go through the whole history in both directions.
  var closing: List<Step> = [:search("bank*")]
  for number in 0..2 {
    if state.aside.has(model.texts[number].0) { closing.push(:toggle_text(number)) }
  }

  closing.grow_by(state.at, :undo(1))
  closing.grow_by(state.versions.size - 1, :redo(1))
  take_steps(tab, edit state, closing)
  state
}

test "a mix of edits, some with rows folded or filtered away, is undone and redone exactly" {
  set_time_limit(2m)
  play([
    :write(2, "money", true, :enter),
    :group("word before"),
    :fold(1),
    :label_many("river"),
    :write(0, "tilt", false, :click_away),
    :filter(:by_text(7)),
    :label_many("money"),
    :undo(2),
    :toggle_text(0),
    :redo(1),
    :tick(0),
    :label_many(""),
  ])
}

// A session takes some seconds in Chromium, so there's a fixed number of them.
test "labels, counts and rates agree with the model through a drawn session" {
  set_time_limit(5m)
  var rng = random.new(each(0..8))
  play(draw_session(edit rng))
}

test "they agree too while authors are set, filtered for and left out" {
  set_time_limit(5m)
  var rng = random.new(each(0..4))
  play(draw_session_with_authors(edit rng))
}

test "they agree too while texts are trimmed" {
  set_time_limit(5m)
  var rng = random.new(each(0..3))
  expect not play(draw_session_with_trims(edit rng)).left.is_empty()
}
