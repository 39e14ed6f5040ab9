import test_tabs { css }
import ../steps { clip, draft_reading, open_sample }

with test_tabs

test "a newly listed word warns in a quotation that was already trimmed, and a phrase is refused" {
  tab = open_sample()
  clip(tab, "making", "saints")
  expect tab.count(css(".negation")) == 0
  tab.click("Menu")
  tab.click("Edit the listed negations")
  tab.type("Add a word", "by no means")
  tab.press("enter")
  expect tab.is_visible("“by no means” wasn’t added. Only single words can be listed.")
  tab.type("Add a word", "Wary")
  tab.press("enter")
  tab.click("Done")
  expect tab.texts(css(".negation strong")) == ["This removes “wary”."]
  tab.click("Menu")
  tab.click("Edit the listed negations")
  tab.click("Back to the usual list")
  tab.click("Done")
  expect tab.count(css(".negation")) == 0
}

test "a listed Chinese word warns from inside a run of text" {
  tab = draft_reading("[p. 41] / They wrote 我们不走 on the gate.")
  for button in ["Add reading", "Menu", "Edit the listed negations"] { tab.click(button) }
  tab.type("Add a word", "不")
  tab.press("enter")
  tab.click("Done")
  clip(tab, "on", "gate.")
  expect tab.texts(css(".negation strong")) == ["This removes “我们不走”."]
  clip(tab, "They", "gate.")
  expect tab.count(css(".negation")) == 0
}
