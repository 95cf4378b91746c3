// A text that's added twice would vouch for itself, so a copy is refused or pointed out.
import test_tabs { css, open_tab }
import ./helpers { add_texts }
import ./samples

with test_tabs

test "a file with Windows line endings is a copy of what was pasted before a reload" {
  tab = open_tab("/")
  add_texts(tab, [("Emma", "A light step\non the stair")])
  tab.reload()
  tab.add_file("copy.txt", "text/plain", "A light step\r\non the stair\r\n".bytes)
  tab.click("Your texts")
  tab.drop_files(css(".drop-zone"), ["copy.txt"])
  expect tab.texts(css("form [role=alert]")) == ["copy.txt is already here, as “Emma”."]
  expect tab.is_visible("1 text, 6 words")
}

test "a copy is refused under another author, whose name then stays in the form" {
  tab = open_tab("/")
  add_texts(tab, [("Dawn", "A light step")])
  tab.add_file("Copy.txt", "text/plain", "A light step".bytes)
  tab.click("Your texts")
  tab.type("Author", "Bell")
  tab.drop_files(css(".drop-zone"), ["Copy.txt"])
  expect tab.is_visible("Copy.txt is already here, as “Dawn”.") and tab.value("Author") == "Bell"
  tab.type("Its words", "A light step")
  tab.click("Add text")
  expect tab.is_visible("That is already here, as “Dawn”.") and tab.value("Author") == "Bell"
}

test "a copy that's already saved is pointed out, until it's set aside" {
  tab = open_tab("/")
  tab.store_file("texts/a", `{"title":"Emma","body":"A light\nstep","order":1}`.bytes)
  tab.store_file("texts/b", `{"title":"Copy","body":"A light\r\nstep","order":2}`.bytes)
  tab.reload()
  expect tab.texts(css("main [role=alert]"))
    == ["“Copy” repeats “Emma”, so untick one of them in “Your texts”."]
  tab.click("Your texts")
  tab.click("Include Copy")
  tab.click("Close")
  expect tab.texts(css("main [role=alert]")) == []
}

test "a copy with a word added is pointed out, since it vouches for its original" {
  tab = open_tab("/")
  body = "so it was a light a light a light"
  add_texts(tab, [("Ames", body), ("Reprint", "Preface {body}")])
  expect tab.texts(css(".verdict")) == ["No text dominates"]
  expect tab.texts(css("main [role=alert]")) == [
    "“Reprint” repeats 3 of the 3 lines from “Ames”. If they’re one work, untick one of them in "
      + "“Your texts”.",
  ]
}

test "a text that's there again is pointed out, in an edition, an extract or an anthology" {
  (journal, sermon) = (samples.sources[0].body, samples.sources[2].body)
  body: Text = each(
    sermon.replace("scholar", "schollar").upper_ascii(),
    sermon.first_bytes(600),
    "{journal} {sermon} {journal}",
  )

  tab = open_tab("/")
  tab.add_file("Again.txt", "text/plain", body.bytes)
  tab.click("Your texts")
  tab.drop_files(css(".drop-zone"), ["Again.txt"])
  expect tab.count(css("main [role=alert]")) == 0
  tab.click("Include Plain Discourses")
  tab.click("Close")
  for title in ["“Again”", "“Plain Discourses”"] {
    expect tab.has_text(css("main [role=alert]"), title)
  }
}
