import test_tabs { css, role }
import ../steps { open_thesis, quotations }

test "a reading's own quotations are counted, and listed in the order of its text" with test_tabs {
  tab = open_thesis()
  tab.type("Reading", "Marsh (1998), The Drowned Commons (an invented sample)")
  expect tab.is_visible("Quotations (2)")
  expect quotations(tab) == [
    "“fen people welcomed the drainers.” (Marsh, 1998, p. 41)",
    "“widow with … geese” (Marsh, 1998, p. 41)",
  ]
  tab.click("Reading details")
  tab.click("Remove reading")
  expect tab.is_visible("Its 2 quotations will go too. This can’t be undone.")
  tab.press("escape")
  tab.type("First page", "141")
  tab.click("Save")
  expect tab.texts(css(".reference")) == ["(Marsh, 1998, p. 141)", "(Marsh, 1998, p. 141)"]
}

test "the focus follows a quotation to the bench, from wherever it's opened" with test_tabs {
  set_time_limit(180s)
  (screen, opener) = each(("Clip", ".entry"), ("Chapters", ".unfiled .entry"), ("Export", ".link"))
  tab = open_thesis()
  tab.click("All quotations")
  tab.click(screen)
  tab.press_in(css(opener), "enter")
  tab.press("tab")
  expect tab.is_focused("All quotations")
}
