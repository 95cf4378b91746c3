// Drawn sessions of real keys, in which every press of an undo or a redo key is judged by what the
// page showed before it. How much typing one press takes back is left open.
import random { Rng }
import test_tabs { BrowserTab, css, role }
import ./helpers { open_works, three_works }

with test_tabs

// Each row has a sense and then a note. The first `label_count` fields are the rows'.
const fields: List<Text> = [
  "Sense for word 2 of Dusk",
  "Note for word 2 of Dusk",
  "Sense for word 4 of Dusk",
  "Note for word 4 of Dusk",
  "Sense for word 6 of Dusk",
  "Note for word 6 of Dusk",
  "Sense for many rows",
  "Filter rows",
  "Word to find",
]

const label_count = 6
const bar = 6

// What each of `fields` shows.
type Shown = List<Text>

type Session {
  focus: Int = 0,
  // The labels that have been kept, as the Undo and Redo buttons go through them.
  versions: List<Shown> = [List.filled(label_count, "")],
  at: Int = 0,
  // What the page has shown since the typing began, and what the undo key has taken back of that.
  seen: List<Shown> = [],
  undone: List<Shown> = [],
}

fn shown(tab: BrowserTab) -> Shown { fields.map(it => tab.value(it)) }

fn place_of(field: Int) -> Int {
  if field < label_count { field / 2 } else { field }
}

fn Session.keep(edit self, labels: [Text]) {
  @versions = @versions[..=@at] + [labels.list()]
  @at += 1
}

// She has left a row, which keeps its typing.
fn Session.leave(edit self, tab: BrowserTab) {
  now = shown(tab)
  if now[..label_count] != @versions[@at] { @keep(now[..label_count]) }
  @undone.clear()
  @seen.push(now)
}

fn Session.go_to(edit self, tab: BrowserTab, field: Int) {
  tab.focus(fields[field])
  if place_of(field) != place_of(@focus) { @leave(tab) }
  @focus = field
}

fn Session.edit_with(edit self, tab: BrowserTab, key: Str) {
  before = shown(tab)
  tab.press(key)
  now = shown(tab)
  if now != before { @undone.clear() }
  @seen.push(now)
}

fn Session.is_typing(self, now: Shown) -> Bool {
  if @focus == bar { not now[bar].is_empty() } else { now[..label_count] != @versions[@at] }
}

// Says whether they have the same in the row or the bar that has the focus.
fn Session.is_same_here(self, a: Shown, b: Shown) -> Bool {
  every field in 0..a.size { place_of(field) != place_of(@focus) or a[field] == b[field] }
}

fn Session.expect_change_only_here(self, before: Shown, after: Shown) {
  for field, name in fields {
    if place_of(field) != place_of(@focus) { expect (name, after[field]) == (name, before[field]) }
  }

  expect @seen.any(it => @is_same_here(it, after))
}

fn Session.press(edit self, tab: BrowserTab, key: Str) {
  (before, news, is_undo) = (shown(tab), tab.texts(css(".news")), key == "ctrl+z")
  tab.press(key)
  after = shown(tab)
  expect tab.is_focused(fields[@focus])
  redoes_typing = not is_undo and not @undone.is_empty() and @focus != bar
  if @is_typing(before) or redoes_typing {
    @expect_change_only_here(before, after)
    expect tab.texts(css(".news")) == news
    if is_undo and after != before { @undone.push(before) }
    if not is_undo and @undone.pop() is some(typed) { expect after == typed }
    return
  }

  @undone.clear()
  next = if is_undo { @at - 1 } else { @at + 1 }
  if 0 <= next < @versions.size {
    @at = next
    expect tab.has_text(css(".news"), if is_undo { "Undone" } else { "Redone" })
  }

  expect after == @versions[@at] + before[label_count..]
  expect tab.is_enabled("Redo") == (@at < @versions.size - 1)
  @seen.push(after)
}

fn Session.take_step(edit self, tab: BrowserTab, edit rng: Rng) {
  match rng.below(20) {
    0..=3 => {
      @go_to(tab, rng.below(bar + 1))
      @edit_with(tab, "g")
    }
    4..=8 => @edit_with(tab, ["g", "o", "backspace", "left", "end"][rng.below(5)])
    9..=12 => for _ in 0..=rng.below(3) { @press(tab, "ctrl+z") }
    13..=15 => for _ in 0..=rng.below(3) { @press(tab, ["ctrl+shift+z", "ctrl+y"][rng.below(2)]) }
    16 => {
      @go_to(tab, bar)
      @edit_with(tab, "o")
      tab.press("enter")
      @keep(shown(tab)[..label_count])
      @seen.push(shown(tab))
    }
    17 => {
      // Every row has these letters, and a search waits for Enter.
      @go_to(tab, bar + 1 + rng.below(2))
      tab.type(fields[@focus], ["l", "li"][rng.below(2)])
      @go_to(tab, rng.below(bar + 1))
    }
    else => @go_to(tab, rng.below(bar + 1))
  }
}

test "the keys change only what she's typing in, or else do what the buttons do" {
  set_time_limit(5m)
  var rng = random.new(each(0..6))
  tab = open_works(three_works[1..2])
  var session = Session { seen: [shown(tab)] }
  session.go_to(tab, 0)
  for _ in 0..40 { session.take_step(tab, edit rng) }

  // Enough presses take back all of a row's typing, and that's saved.
  session.go_to(tab, 0)
  session.edit_with(tab, "o")
  for _ in 0..session.seen.size {
    if not session.is_typing(shown(tab)) { break }
    session.press(tab, "ctrl+z")
  }

  tab.reload()
  expect shown(tab)[..label_count] == session.versions[session.at]
}

// Each but the first two leaves the field with something other than what her keys put there.
type Change = letter | paste | click | arrow | escape | tidy

fn Session.make(edit self, tab: BrowserTab, change: Change) {
  field = fields[@focus]
  match change {
    :letter => tab.press("o")
    :paste => tab.paste(field, "é水")
    :click | :arrow => {
      for _ in 0..tab.value(field).char_count() { @edit_with(tab, "backspace") }
      @edit_with(tab, "g")
      if change == :click {
        tab.click(role(:option, "glow"))
      } else {
        tab.press("down")
        @press_enter(tab)
      }
    }
    :escape => for _ in 0..2 { tab.press("escape") }
    :tidy => {
      for key in ["space", "space", "o"] { @edit_with(tab, key) }
      @press_enter(tab)
    }
  }

  @undone.clear()
  @seen.push(shown(tab))
}

// Enter keeps a row's typing, and leaves the focus there if it's the last row.
fn Session.press_enter(edit self, tab: BrowserTab) {
  tab.press("enter")
  if @focus != bar { @leave(tab) }
}

test "the keys show only what a field has shown, and redo retraces undo, however it got there" {
  set_time_limit(5m)
  (field, first) = (each(4, bar), Change.all[each(0..Change.all.size)])
  tab = open_works(three_works[1..2])
  tab.click("Group by nothing")
  var session = Session {}
  tab.type(fields[0], "glow")
  session.go_to(tab, field)
  for second in Change.all {
    // In the bar, that Enter would label every row.
    for change in [first, second] {
      if field != bar or change != :tidy { session.make(tab, change) }
    }

    for key in ["ctrl+z", "ctrl+shift+z"] { session.press(tab, key) }
  }
}

// A dialog hides its keys from the page, and leaves them to the browser.
test "the keys change no label from a dialog, wherever its focus is" {
  set_time_limit(2m)
  field = fields[each(0, 1, bar)]
  tab = open_works(three_works[1..2])
  for opener in ["How it counts", "Your texts", css("tr:nth-child(1 of .occurrence) .keyword")] {
    tab.press_in(field, "g")
    before = shown(tab)
    for key in ["ctrl+z", "ctrl+shift+z"] {
      tab.click(opener)
      tab.press_in("Close", key)
      tab.click("Close")
      expect shown(tab) == before
    }
  }
}
