// Drawn sessions of real keys, in which every press of an undo or a redo key is judged by what the
// page showed before it. How much typing one press takes back is left open.
import random { Rng }
import test_tabs { BrowserTab, css, role }
import ./helpers { bar_field, note_at, one_of, open_works, sense_at, three_works }

with test_tabs

// A row is named by the number of its word in Dusk.
type Field = sense(word: Int) | note(word: Int) | bar | filter | search

const row_fields: List<Field> = [:sense(2), :note(2), :sense(4), :note(4), :sense(6), :note(6)]
const label_fields: List<Field> = row_fields + [Field.bar]
const boxes: List<Field> = [:filter, :search]
const fields: List<Field> = label_fields + boxes

fn Field.target(self) -> Text {
  match self {
    :sense(word) => sense_at(word, title: "Dusk")
    :note(word) => note_at(word, title: "Dusk")
    :bar => bar_field
    :filter => "Filter rows"
    :search => "Word to find"
  }
}

// A row's sense and note are one place, and each other field is its own.
fn Field.place(self) -> Field {
  if self is :note(word) { :sense(word) } else { self }
}

// What each field shows.
type Shown = Map<Field, Text>

type Session {
  focus: Field = :sense(2),
  // The labels that have been kept, as the Undo and Redo buttons go through them.
  versions: List<Shown> = [Map.of(row_fields, field => (field, ""))],
  at: Int = 0,
  // What the page has shown since the typing began, and what the undo key has taken back of that.
  seen: List<Shown> = [],
  undone: List<Shown> = [],
}

fn shown(tab: BrowserTab) -> Shown { Map.of(fields, field => (field, tab.value(field.target()))) }

fn in_rows(all: Shown) -> Shown { all.filter((field, _) => row_fields.has(field)) }

fn outside_rows(all: Shown) -> Shown { all.filter((field, _) => not row_fields.has(field)) }

fn Session.keep(edit self, labels: Shown) {
  @versions = @versions[..=@at] + [labels]
  @at += 1
}

// She has left a row, which keeps its typing.
fn Session.leave(edit self, tab: BrowserTab) {
  now = shown(tab)
  if in_rows(now) != @versions[@at] { @keep(in_rows(now)) }
  @undone.clear()
  @seen.push(now)
}

fn Session.go_to(edit self, tab: BrowserTab, field: Field) {
  tab.focus(field.target())
  if field.place() != @focus.place() { @leave(tab) }
  @focus = field
}

fn Session.edit_with(edit self, tab: BrowserTab, key: Str) {
  before = shown(tab)
  tab.press(key)
  now = shown(tab)
  if now != before { @undone.clear() }
  @seen.push(now)
}

fn Session.is_typing(self, now: Shown) -> Bool {
  if @focus == :bar { not now[:bar].is_empty() } else { in_rows(now) != @versions[@at] }
}

// Says whether they have the same in the row or the bar that has the focus.
fn Session.is_same_here(self, a: Shown, b: Shown) -> Bool {
  fields.all(field => field.place() != @focus.place() or a[field] == b[field])
}

fn Session.expect_change_only_here(self, before: Shown, after: Shown) {
  for field in fields {
    if field.place() != @focus.place() { expect (field, after[field]) == (field, before[field]) }
  }

  expect @seen.any(it => @is_same_here(it, after))
}

fn Session.press(edit self, tab: BrowserTab, key: Str) {
  (before, news, is_undo) = (shown(tab), tab.texts(css(".news")), key == "ctrl+z")
  tab.press(key)
  after = shown(tab)
  expect tab.is_focused(@focus.target())
  redoes_typing = not is_undo and not @undone.is_empty() and @focus != :bar
  if @is_typing(before) or redoes_typing {
    @expect_change_only_here(before, after)
    expect tab.texts(css(".news")) == news
    if is_undo and after != before { @undone.push(before) }
    if not is_undo and @undone.pop() is some(typed) { expect after == typed }
    return
  }

  @undone.clear()
  next = if is_undo { @at - 1 } else { @at + 1 }
  if 0 <= next < @versions.size {
    @at = next
    expect tab.has_text(css(".news"), if is_undo { "Undone" } else { "Redone" })
  }

  expect in_rows(after) == @versions[@at] and outside_rows(after) == outside_rows(before)
  expect tab.is_enabled("Redo") == (@at < @versions.size - 1)
  @seen.push(after)
}

fn Session.take_step(edit self, tab: BrowserTab, edit rng: Rng) {
  match rng.below(20) {
    0..=3 => {
      @go_to(tab, one_of(edit rng, label_fields))
      @edit_with(tab, "g")
    }
    4..=8 => @edit_with(tab, one_of(edit rng, ["g", "o", "backspace", "left", "end"]))
    9..=12 => for _ in 0..=rng.below(3) { @press(tab, "ctrl+z") }
    13..=15 => for _ in 0..=rng.below(3) {
      @press(tab, one_of(edit rng, ["ctrl+shift+z", "ctrl+y"]))
    }
    16 => {
      @go_to(tab, :bar)
      @edit_with(tab, "o")
      tab.press("enter")
      @keep(in_rows(shown(tab)))
      @seen.push(shown(tab))
    }
    17 => {
      // Every row has these letters, and a search waits for Enter.
      @go_to(tab, one_of(edit rng, boxes))
      tab.type(@focus.target(), one_of(edit rng, ["l", "li"]))
      @go_to(tab, one_of(edit rng, label_fields))
    }
    else => @go_to(tab, one_of(edit rng, label_fields))
  }
}

test "the keys change only what she's typing in, or else do what the buttons do" {
  set_time_limit(5m)
  var rng = random.new(each(0..6))
  tab = open_works(three_works[1..2])
  var session = Session { seen: [shown(tab)] }
  session.go_to(tab, :sense(2))
  for _ in 0..40 { session.take_step(tab, edit rng) }

  // Enough presses take back all of a row's typing, and that's saved.
  session.go_to(tab, :sense(2))
  session.edit_with(tab, "o")
  for _ in 0..session.seen.size {
    if not session.is_typing(shown(tab)) { break }
    session.press(tab, "ctrl+z")
  }

  tab.reload()
  expect in_rows(shown(tab)) == session.versions[session.at]
}

// Each but the first two leaves the field with something other than what her keys put there.
type Change = letter | paste | click | arrow | escape | tidy

fn Session.make(edit self, tab: BrowserTab, change: Change) {
  field = @focus.target()
  match change {
    :letter => tab.press("o")
    :paste => tab.paste(field, "é水")
    :click | :arrow => {
      for _ in 0..tab.value(field).char_count() { @edit_with(tab, "backspace") }
      @edit_with(tab, "g")
      if change == :click {
        tab.click(role(:option, "glow"))
      } else {
        tab.press("down")
        @press_enter(tab)
      }
    }
    :escape => for _ in 0..2 { tab.press("escape") }
    :tidy => {
      for key in ["space", "space", "o"] { @edit_with(tab, key) }
      @press_enter(tab)
    }
  }

  @undone.clear()
  @seen.push(shown(tab))
}

// Enter keeps a row's typing, and leaves the focus there if it's the last row.
fn Session.press_enter(edit self, tab: BrowserTab) {
  tab.press("enter")
  if @focus != :bar { @leave(tab) }
}

test "the keys show only what a field has shown, and redo retraces undo, however it got there" {
  set_time_limit(5m)
  (field, first) = (each(Field.sense(6), Field.bar), Change.all[each(0..Change.all.size)])
  tab = open_works(three_works[1..2])
  tab.click("Group by nothing")
  var session = Session {}
  tab.type(sense_at(2, title: "Dusk"), "glow")
  session.go_to(tab, field)
  for second in Change.all {
    // In the bar, that Enter would label every row.
    for change in [first, second] {
      if field != :bar or change != :tidy { session.make(tab, change) }
    }

    for key in ["ctrl+z", "ctrl+shift+z"] { session.press(tab, key) }
  }
}

// A dialog hides its keys from the page, and leaves them to the browser.
test "the keys change no label from a dialog, wherever its focus is" {
  set_time_limit(2m)
  field = each(Field.sense(2), Field.note(2), Field.bar).target()
  tab = open_works(three_works[1..2])
  for opener in ["How it counts", "Your texts", css("tr:nth-child(1 of .occurrence) .keyword")] {
    tab.press_in(field, "g")
    before = shown(tab)
    for key in ["ctrl+z", "ctrl+shift+z"] {
      tab.click(opener)
      tab.press_in("Close", key)
      tab.click("Close")
      expect shown(tab) == before
    }
  }
}
