import test_tabs { css, open_tab }
import ../steps { clip, open_sample, quotations, word }

with test_tabs

test "Undo takes back a deletion, a trim and a clip, and stops at the reading" {
  tab = open_sample()
  clip(tab, "widow", "geese")
  tab.click(word("six"))
  tab.click("Delete quotation")
  tab.click("Undo")
  expect quotations(tab) == ["“widow with … geese” (Marsh, 1998, p. 41)"]
  tab.press("ctrl+z")
  tab.press("ctrl+z")
  expect quotations(tab).is_empty() and tab.is_disabled("Undo")
  tab.press("ctrl+shift+z")
  expect quotations(tab) == ["“widow with six geese” (Marsh, 1998, p. 41)"]
}

test "Undo can't erase another tab's work" {
  first = open_sample()
  clip(first, "widow", "geese")
  expect first.is_enabled("Undo")
  clip(open_tab("/"), "larder,", "highway")
  expect first.is_disabled("Undo")
  first.click("All quotations")
  expect first.count(css(".entry")) == 2
}
