import test_tabs { css }
import ../steps { add_chapter, clip, open_sample }

with test_tabs

test "a quotation is filed under a new chapter, with a note" {
  tab = open_sample()
  clip(tab, "widow", "geese")
  expect tab.value("Chapter") == ""
  tab.type("Note to yourself", "Who had a voice")
  add_chapter(tab, "Before drainage")
  tab.reload()
  expect tab.has_text(css(".entry"), "Who had a voice")
  tab.click(css(".entry"))
  expect tab.texts(css(".editor option:checked")) == ["Before drainage"]
}

test "a note that's being typed outlasts turning the tablet" {
  tab = open_sample()
  clip(tab, "widow", "geese")
  tab.type("Note to yourself", "Who had a voice")
  tab.resize(768, 1024)
  expect tab.value("Note to yourself") == "Who had a voice"
}
