import ./corpus { Trim }
import ./helpers { text_of }
import ./labels { Label }

fn one_sample() -> Corpus { [text_of("A light load", name: "sample")] }

// This is what's in people's files, so it has to go on meaning the same.
const first_file = `{"concordance_backup":{"texts":[{"id":"a","title":"Ames","body":"É light"}],`
  + `"set_aside":["sample"],"labels":{"3@a":{"sense":"sun","note":""},`
  + `"2@sample":{"sense":"","note":"odd"}}}}`

test "a file of the first version is read, however it's spaced" {
  expect read(each(first_file, "\n{json.pretty(first_file)}\n"), one_sample()) == Work {
    texts: [Source { id: "a", title: "Ames", body: "É light" }],
    set_aside: ["sample"],
    labels: Map.of_pairs([("3@a", Label { sense: "sun" }), ("2@sample", Label { note: "odd" })]),
  }
}

test "a file that names an author is read" {
  file = first_file.replace(`light"`, `light","author":"Mary Ames"`)
  expect read(file, one_sample()).texts[0].author == "Mary Ames"
}

fn file_with_trim(trim: Str) -> Text { first_file.replace(`light"`, `light","trim":` + trim) }

test "a file that has a trim is read, unless that's at no word or cuts a labeled one" {
  expect read(file_with_trim(`{"first":3,"last":3}`), one_sample()).texts[0].trim
    == Trim { first: 3, last: 3 }
  expect read(file_with_trim(`{"last":0}`), one_sample()) fails :stray_label
  stray = each(`{"first":1}`, `{"first":9}`, `{"last":8}`, `{"first":3,"last":0}`)
  expect read(file_with_trim(stray), one_sample()) fails :stray_trim
}

test "a trim is backed up, and the labels of the words that it cut aren't" {
  source = Source { id: "a", title: "Ames", body: "a b c", trim: Trim { first: 2, last: 2 } }
  all: Labels = Map.of(["0@a", "2@a", "4@a"], id => (id, Label { sense: "sun" }))
  work = read(write(gather([corpus.index(source)], one_sample(), [], all)), one_sample())
  expect work.texts == [source] and work.labels.keys() == ["2@a"]
}

test "any text and label come back exactly" (title: Text, author: Text?, rest: Text, label: Label) {
  source = Source { id: "a", title, author, body: "\u{feff}light\r\n\u{0}\"𐌰\" {rest}" }
  all: Labels = Map.of_pairs([("3@a", label)])
  file = write(gather([corpus.index(source)], one_sample(), ["a"], all))
  expect read(file, one_sample()) == Work { texts: [source], set_aside: ["a"], labels: all }
}

test "labels and ticks that have outlived their text don't spoil a backup" {
  all: Labels = Map.of(["0@gone", "0@a", "1@a", "2@sample"], id => (id, Label { sense: "sun" }))
  file = write(gather([text_of("light", name: "a")], one_sample(), ["gone", "sample"], all))
  work = read(file, one_sample())
  expect work.labels.keys() == ["0@a", "2@sample"] and work.set_aside == ["sample"]
}

test "a file that's cut short anywhere is refused" {
  for size in 0..first_file.size {
    expect read(first_file.first_bytes(size), one_sample()) fails _
  }
}

test "a label on no word is refused" {
  id = each("1@a", "2@a", "4@a", "8@a", "03@a", "-3@a", "3@b", "3@sample", "3", "")
  expect read(first_file.replace("3@a", id), one_sample()) fails :stray_label
}

test "each other flaw is named" {
  expect read(" \n", one_sample()) fails :empty
  expect read(each("Text,Word\nAmes,2", `{"labels":{}}`), one_sample()) fails :not_a_backup
  changes: List<(Str, Str, Flaw)> = [
    (`"set_aside":["sample"],`, "", :damaged),
    (`"sense":"sun"`, `"sence":"sun"`, :damaged),
    ("2@sample", "3@a", :damaged),
    (`"id":"a"`, `"id":"sample"`, :repeated_id),
    (`}],`, `},{"id":"a","title":"Bell","body":"So light"}],`, :repeated_id),
    (`["sample"]`, `["gone"]`, :stray_tick),
  ]

  for (sound, unsound, flaw) in changes {
    _ = read(first_file.replace(sound, unsound), one_sample()) catch found {
      expect found == flaw
      continue
    }

    panic("accepted a file with {unsound}")
  }
}
