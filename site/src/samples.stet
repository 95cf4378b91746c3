// Eight invented texts, in which most uses of "light" are already labeled. A file's first line is
// its title, and a label follows its word, as in "light[weight]" or "light[weight|a note]".
//
// People's saved labels point into these texts by file name and offset, so a test pins both. A
// title or a mark can change, but other words need a new file.
import ./corpus { Source }
import ./labels { Label, Labels }

const files: [(Str, Str)] = embed "samples/"

pub const word = "light"
pub const sources: List<Source> = files.map(((name, file)) => parse(name, file).source)
pub const ids: List<Text> = sources.map(source => source.id)

pub const first_labels: Labels =
  Map.of_pairs(files.flat_map(((name, file)) => parse(name, file).labels))

data Sample { source: Source, labels: List<(Text, Label)> }

fn parse(name: Str, file: Str) -> Sample {
  (title, some(marked)) = file.cut('\n') else panic("a sample has only a title")
  var sample = Sample { source: Source { id: "sample-{name}", title, body: "" }, labels: [] }
  for piece in marked.split(']') {
    (plain, mark) = piece.cut('[')
    sample.source.body.add(plain)
    (sense, note) = (mark else continue).cut('|')
    id = corpus.occurrence_id(sample.source.id, sample.source.body.size - word.size)
    sample.labels.push((id, Label { sense, note: note else "" }))
  }

  sample
}
