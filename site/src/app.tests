import test_tabs { css, open_tab }

with test_tabs

test "the sample is shown in pages with its headers skipped, and is still there after a reload" {
  tab = open_tab("/")
  tab.click("Try a sample reading")
  tab.reload()
  expect tab.texts(css(".folio")) == ["p. 41", "p. 42", "p. 43"]
  expect tab.texts(css(".furniture")) == ["41", "42 THE DROWNED COMMONS", "WATER AND RIGHT 43"]
}
