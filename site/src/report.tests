import test_tabs { BrowserTab, open_tab }
import ./helpers { add_texts, copied_cells, filter_by, give_senses, note_in, open_five_works }

with test_tabs

fn open_labeled() -> BrowserTab {
  tab = open_tab("/")
  add_texts(tab, [("Ames", "Light,\n\tmore light"), ("Bell", "A very light load indeed")])
  tab.click("Group by nothing")
  tab.type(note_in(2), "=Goethe")
  give_senses(tab, ["sun", "sun", "weight"])
  tab
}

test "the visible rows are copied in their order, and no note becomes a formula" {
  tab = open_labeled()
  filter_by(tab, "Sense", "sun")
  tab.click("Sort by the word before")
  tab.click("Copy out")
  tab.click("Copy 2 visible rows")
  expect copied_cells(tab) == [
    "Text|Word number|Before|Word|After|Sense|Note",
    "Ames|3|Light, more|light||sun|'=Goethe",
    "Ames|1||Light|, more light|sun|",
  ]
}

test "a heading is copied with the numbers behind its rates" {
  tab = open_labeled()
  tab.click("Copy out")
  tab.click("Copy 1 heading, with rates")
  expect copied_cells(tab) == [
    "Group|Hits|Words|Per 1,000|Text left out|Hits without it|Words without it|"
      + "Per 1,000 without it|Verdict|Hits in Ames|Hits in Bell",
    "Every occurrence|3|8|375.00|Ames|1|5|200.00|Too few to judge|2|1",
  ]
}

test "a download has every row, even those that are hidden" {
  tab = open_labeled()
  filter_by(tab, "Sense", "sun")
  tab.click("Copy out")
  tab.click("Download every row as CSV")
  sheet = csv.rows(tab.downloads()[0].text(), ',')
  expect sheet.size == 4 and sheet[1][4] == ", more light"
  expect sheet[3] == ["Bell", "3", "A very", "light", "load indeed", "weight", ""]
}

test "the sheet of headings names the author left out, and has a column for each" {
  set_time_limit(2m)
  tab = open_five_works()
  tab.click("Copy out")
  tab.click("Copy 1 heading, with rates")
  expect copied_cells(tab) == [
    "Group|Hits|Words|Per 1,000|Author left out|Hits without it|Words without it|"
      + "Per 1,000 without it|Verdict|Hits in Ames|Hits in Bell|Hits in Ballad (no author)",
    "No sense yet|8|50|160.00|Ames|2|25|80.00|Leans on one author|6|1|1",
  ]
}

test "the sheet of rows ends with each text's own spelling, under either choice" {
  set_time_limit(2m)
  tab = open_five_works()
  for unit in contributors.Unit.all {
    tab.click("Leave out {unit.noun}")
    tab.click("Copy out")
    tab.click("Copy 8 visible rows")
    expect copied_cells(tab).map(line => line.split('|').list()[7..].join("|"))
      == ["Author", "Ames", "Ames", "Ames", "AMES", "AMES", "AMES", "Bell", ""]
  }
}
