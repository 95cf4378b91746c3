// test/refused_files.mjs acts while files are still being added, which can't be done here.
import test_tabs { css, open_tab }

with test_tabs

test "a refused file is named until she dismisses that, however long it takes" {
  tab = open_tab("/")
  tab.add_file("old.txt", "text/plain", [0x63, 0x61, 0x66, 0xe9])
  tab.add_file("new.txt", "text/plain", "A light step".bytes)
  tab.click("Your texts")
  for name in ["old.txt", "new.txt"] { tab.drop_files(css(".drop-zone"), [name]) }
  tab.click("Close")
  test_tabs.wait(2m)
  expect tab.texts(css("main [role=alert]"))
    == ["old.txt isn’t plain text in UTF-8. Open it, and paste its text here."]
  if each(false, true) {
    tab.click(css("main .refused button"))
  } else {
    tab.click("Your texts")
    tab.click(css("form .refused button"))
    expect tab.is_visible("1 text, 3 words")
  }

  expect tab.count(css(".refused")) == 0
}
