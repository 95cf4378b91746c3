fn mixed() -> Notebook {
  Notebook(Map.of_pairs([
    ("a", Label { sense: "weight", note: "of a boat" }),
    ("b", Label { sense: "pale" }),
    ("d", Label { sense: "ignite" }),
  ]))
}

fn senses(notebook: Notebook) -> List<Text> {
  ["a", "b", "c", "d"].map(id => notebook.get(id).sense)
}

test "one undo gives each row its own sense back, and redo labels them again" {
  var notebook = mixed()
  notebook.set_senses(["a", "b", "c"], "lamp", "three lamps")
  expect senses(notebook) == ["lamp", "lamp", "lamp", "ignite"]
  expect notebook.get("a").note == "of a boat"
  notebook.undo()
  expect senses(notebook) == ["weight", "pale", "", "ignite"]
  expect not notebook.can_undo()
  notebook.redo()
  expect senses(notebook) == ["lamp", "lamp", "lamp", "ignite"]
  expect notebook.last_change() == "three lamps"
}

test "a row that's left as it was isn't a step, but every bulk label is" {
  var notebook = mixed()
  notebook.set("c", Label {}, "")
  expect not notebook.can_undo()
  notebook.set_senses(["b"], "pale", "")
  expect notebook.can_undo()
}

test "a label that's emptied takes no room" {
  var notebook = mixed()
  notebook.set_senses(["a", "b"], "", "")
  expect notebook.labels().keys().sorted() == ["a", "d"]
}

test "a new change ends what could be redone" {
  var notebook = mixed()
  notebook.set("c", Label { note: "odd" }, "")
  notebook.undo()
  notebook.set("b", Label {}, "")
  expect not notebook.can_redo()
}

type Place = a | b | c | d
type Phrase = blank | weight | pale
type Edit = one(Place, sense: Phrase, note: Phrase) | many(List<Place>, Phrase) | undo | redo

fn Phrase.typed(self) -> Text {
  if self == :blank { "" } else { @name }
}

test "Undo and Redo go through exactly the versions that there have been" (edits: List<Edit>) {
  var notebook = mixed(), at = 0
  var versions: List<List<Label>> = [Place.all.map(place => notebook.get(place.name))]
  for step in edits {
    var next = copy versions[at]
    match step {
      :one(place, sense, note) => {
        next[Int(place)] = Label { sense: sense.typed(), note: note.typed() }
        notebook.set(place.name, next[Int(place)], "")
      }
      :many(places, sense) => {
        for place in places { next[Int(place)].sense = sense.typed() }
        notebook.set_senses(places.map(place => "{place.name}"), sense.typed(), "")
      }
      :undo => {
        at = max(at - 1, 0)
        notebook.undo()
      }
      :redo => {
        at = min(at + 1, versions.size - 1)
        notebook.redo()
      }
    }

    if step is :many(..) or (step is :one(..) and next != versions[at]) {
      at += 1
      versions = versions[..at] + [next]
    }

    expect Place.all.map(place => notebook.get(place.name)) == versions[at]
    expect (notebook.can_undo(), notebook.can_redo()) == (at > 0, at < versions.size - 1)
  }
}

test "Undo goes back 200 steps, and Redo comes all the way forward" {
  var notebook = mixed()
  for step in 1..=205 { notebook.set("c", Label { sense: "{step}" }, "") }
  while notebook.can_undo() { notebook.undo() }
  expect notebook.get("c").sense == "5"
  while notebook.can_redo() { notebook.redo() }
  expect notebook.get("c").sense == "205"
}

expect tidy_sense(" Dead\u{a0} weight\t") == "Dead weight"
expect tidy_sense("cafe\u{301}") == "café"
