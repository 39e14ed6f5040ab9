import test_tabs { css, open_tab }
import ../steps { quotations, word }

test "the first screen's sentence does what it says" with test_tabs {
  tab = open_tab("/")
  expect quotations(tab)[0].ends_with("figures survive.” (Marsh, 1998, pp. 41–42)")
  tab.click(word("not"))
  tab.drag(word("in"), word("survive."))
  expect quotations(tab)
    == ["“Its ledgers show that the [drainage] scheme … did … raise wages” (Marsh, 1998, p. 41)"]
  expect tab.texts(css(".negation strong")) == ["This removes “not”."]
}
