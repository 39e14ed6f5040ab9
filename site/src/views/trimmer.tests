import test_tabs { css, role }
import ../steps { clip, open_sample, quotations, word }

with test_tabs

test "words are added in brackets, changed and removed" {
  tab = open_sample()
  clip(tab, "widow", "geese")
  tab.click("Add words")
  tab.click("Your words before “with”")
  tab.type(css(".editor form input"), " [of  Withy] ")
  tab.press("enter")
  expect quotations(tab) == ["“widow [of Withy] with six geese” (Marsh, 1998, p. 41)"]
  expect tab.is_focused(word("with"))
  tab.press("space")
  tab.click("[of Withy]")
  tab.type(css(".editor form input"), "owning")
  tab.click("Add in brackets")
  expect quotations(tab) == ["“widow [owning] … six geese” (Marsh, 1998, p. 41)"]
  tab.click("[owning]")
  tab.click("Remove these words")
  expect quotations(tab) == ["“widow … six geese” (Marsh, 1998, p. 41)"]
}

test "words that would slip out of their brackets are refused" {
  tab = open_sample()
  clip(tab, "widow", "geese")
  tab.click("Add words")
  tab.click("Your words at the end")
  tab.type(css(".editor form input"), "sic] never [sic")
  expect tab.has_text(role(:alert), "Leave out the square brackets.")
  tab.press("enter")
  tab.press("escape")
  expect quotations(tab) == ["“widow with six geese” (Marsh, 1998, p. 41)"]
  expect tab.count(css(".editor form")) == 0
}
