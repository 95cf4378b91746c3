// The results as tables of text, for a spreadsheet.
import csv
import ./contributors { Contributors, Unit }
import ./figures
import ./rates { Rate }
import ./rows { Row }
import ./sections { Section }

pub type Sheet = List<List<Text>>

spec fn is_line_of(cells: [Text], row: Row, has_authors: Bool) -> Bool {
  [title, number, _, word, _, sense, note, ..] = cells else return false
  title == row.title
    and parsed_int(number) == row.hit.word + 1
    and word == row.line.word
    and sense == row.sense
    and note == row.note
    and if has_authors {
      cells.size == 8 and cells[7] == (row.author else "")
    } else {
      cells.size == 7
    }
}

pub fn of_rows(shown: [Row], has_authors: Bool) -> Sheet {
  // Below the header there's one line for each row, in order, with its own place, label and author.
  claim result.size == shown.size + 1
    and every at, row in shown { is_line_of(result[at + 1], row, has_authors) }

  var sheet: Sheet = [["Text", "Word number", "Before", "Word", "After", "Sense", "Note"]]
  if has_authors { sheet[0].push("Author") }
  for row in shown {
    line = row.line
    var cells: List<Text> = [
      row.title,
      "{row.hit.word + 1}",
      line.before.trim(),
      line.word,
      line.after.trim(),
      row.sense,
      row.note,
    ]

    if has_authors { cells.push(row.author else "") }
    sheet.push(cells)
  }

  sheet
}

// Each rate comes with its hits and its words, so that a reader can check it. The last columns are
// the strip's.
pub fn of_headings(parts: [Section], among: Contributors, unit: Unit) -> Sheet {
  names: List<Text> = [
    "Group",
    "Hits",
    "Words",
    "Per 1,000",
    "{unit.label} left out",
    "Hits without it",
    "Words without it",
    "Per 1,000 without it",
    "Verdict",
  ]
  var sheet: Sheet = [names + among.all.map(it => "Hits in {it.name}")]
  for part in parts {
    look = part.look
    var cells: List<Text> = [part.group.label]
    cells.append(cells_of(look.whole))
    cells.push(among.all[look.biggest].name)
    cells.append(cells_of(look.without))
    cells.push(look.verdict().label(unit))
    cells.append(look.spread.map(it => "{it.hits}"))
    sheet.push(cells)
  }

  sheet
}

fn cells_of(rate: Rate) -> List<Text> { ["{rate.hits}", "{rate.words}", figures.of(rate)] }

// Excel needs the byte order mark to read accents.
pub fn to_csv(sheet: Sheet) -> Text {
  var writer = csv.Writer.for_people(',')
  for cells in sheet { writer.write_row(cells) }

  "\u{feff}{writer.take_text()}"
}
