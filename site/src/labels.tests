fn mixed() -> Notebook {
  Notebook(Map.of_pairs([
    ("a", Label { sense: "weight", note: "of a boat" }),
    ("b", Label { sense: "pale" }),
    ("d", Label { sense: "ignite" }),
  ]))
}

fn senses(notebook: Notebook) -> List<Text> {
  ["a", "b", "c", "d"].map(id => notebook.get(id).sense)
}

test "one undo gives each row its own sense back, and redo labels them again" {
  var notebook = mixed()
  notebook.set_senses(["a", "b", "c"], "lamp", "three lamps")
  expect senses(notebook) == ["lamp", "lamp", "lamp", "ignite"]
  expect notebook.get("a").note == "of a boat"
  notebook.undo()
  expect senses(notebook) == ["weight", "pale", "", "ignite"]
  expect not notebook.can_undo()
  notebook.redo()
  expect senses(notebook) == ["lamp", "lamp", "lamp", "ignite"]
  expect notebook.last_change() == "three lamps"
}

test "what changes nothing isn't a step" {
  var notebook = mixed()
  notebook.set_senses(["b"], "pale", "")
  notebook.set_senses([], "lamp", "")
  notebook.set("c", Label {}, "")
  expect not notebook.can_undo()
}

test "a label that's emptied takes no room" {
  var notebook = mixed()
  notebook.set_senses(["a", "b"], "", "")
  expect notebook.labels().keys().sorted() == ["a", "d"]
}

test "a new change ends what could be redone" {
  var notebook = mixed()
  notebook.set("c", Label { note: "odd" }, "")
  notebook.undo()
  notebook.set("b", Label {}, "")
  expect not notebook.can_redo()
}
