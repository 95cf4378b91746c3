// Adding texts, pasted or from files.
import test_tabs { css, open_tab }
import ./helpers { add_texts, find_word, five_works, headings, open_five_works }

with test_tabs

test "pasted texts take the samples' place, and are there after a reload" {
  tab = open_tab("/")
  add_texts(tab, [("Ames", "Bank, bank and bank."), ("", "We sat on the far bank.")])
  find_word(tab, "bank")
  tab.reload()
  expect tab.texts(css(".source")) == ["Ames", "Ames", "Ames", "Text 2"]

  // That's 4 in 10 words, and 1 in 6.
  expect tab.texts(css(".rates b")) == ["400.00", "166.67"]
}

test "a text with no words is refused, and stays in its form if that's closed" {
  tab = open_tab("/")
  add_texts(tab, [("Dots", "…")])
  tab.click("Your texts")
  expect tab.value("Its words") == "…" and tab.is_visible("8 texts, 2,362 words")
  tab.click("Add text")
  expect tab.is_visible("That has no words in it.")
}

test "files are added by their names, but not twice, and not if they aren't text" {
  tab = open_tab("/")
  tab.add_file("emma.txt", "text/plain", "A light step".bytes)
  tab.add_file("copy.txt", "text/plain", "A light step\n".bytes)
  tab.add_file("scan.pdf", "application/pdf", [0x25, 0xc3, 0x28])
  tab.click("Your texts")
  tab.drop_files(css(".drop-zone"), ["emma.txt", "copy.txt", "scan.pdf"])
  expect tab.is_checked("Include emma") and tab.is_visible("1 text, 3 words")
  expect tab.texts(css("form [role=alert]")) == [
    "copy.txt is already here, as “emma”.",
    "scan.pdf isn’t plain text in UTF-8. Open it, and paste its text here.",
  ]
}

test "files that are dropped together get one author, and a copy among them is refused" {
  set_time_limit(2m)
  tab = open_five_works()
  tab.add_file("Eve.txt", "text/plain", "One light more.".bytes)
  tab.add_file("Morn.txt", "text/plain", "No light yet.".bytes)
  tab.add_file("Copy.txt", "text/plain", five_works[3].2.bytes)
  tab.click("Your texts")
  tab.type("Author", "Dunn")
  tab.drop_files(css(".drop-zone"), ["Eve.txt", "Morn.txt", "Copy.txt"])
  expect tab.texts(css("form [role=alert]")) == ["Copy.txt is already here, as “Tide”."]
  expect ["Author of Eve", "Author of Morn", "Author"].map(it => tab.value(it))
    == ["Dunn", "Dunn", ""]
  tab.click("Close")
  expect headings(tab)
    == ["10, in 4 of 4 authors, 178.57, 129.03 without Ames, Leans on one author"]
}
