import test_tabs { BrowserTab, css }
import ../steps { clip, doubts, draft_reading, pages, quotations, word }

with test_tabs

const tenants = "42 THE FENS / The tenants were / --- / 58 THE FENS / glad to leave."
const numbered_at_foot = "Rents rose. / 42 / --- / Wages fell. / 58 / --- / Geese flew. / 59"

fn previewed(tab: BrowserTab) -> List<Text> { tab.texts(css(".preview b")) }

test "pages that may not be neighbors are asked about, and her answer is kept" {
  (answer, cited) = each(
    (
      "p. 58, printed in “58 THE FENS”",
      "“The tenants were … glad to leave.” (Reed, n.d., pp. 42–58)",
    ),
    ("p. 43, by counting", "“The tenants were glad to leave.” (Reed, n.d., pp. 42–43)"),
  )
  tab = draft_reading(tenants)
  tab.type("First page", "42")
  tab.click("Add reading")
  expect pages(tab) == [] and previewed(tab) == ["p. 42", "p. 43 or 58"]
  expect tab.is_visible("Pick a number for the page that could be p. 43 or 58.")
  tab.click(answer)
  tab.click("Add reading")
  clip(tab, "The", "leave.")
  expect quotations(tab) == [cited]
  tab.reload()
  expect quotations(tab) == [cited]
}

test "a first page that was counted back is asked about" {
  tab = draft_reading(numbered_at_foot)
  expect previewed(tab) == ["p. 57 or 42", "p. 58", "p. 59"]
  tab.click("p. 42, printed in “42”")
  tab.click("Add reading")
  expect pages(tab) == ["p. 42", "p. 58", "p. 59"]
  expect tab.texts(css(".furniture")) == ["42", "58", "59"]
  clip(tab, "Rents", "rose.")
  expect quotations(tab) == ["“Rents rose.” (Reed, n.d., p. 42)"]
}

test "a chapter's number can be turned down" {
  tab = draft_reading(
    "CHAPTER 3 / Rents rose. / --- / 42 THE FENS / Wages fell. / --- / 43 THE FENS / Geese flew."
  )
  expect previewed(tab) == ["p. 41 or 3", "p. 42", "p. 43"]
  tab.click("p. 41, by counting")
  tab.click("Add reading")
  expect pages(tab) == ["p. 41", "p. 42", "p. 43"]
}

test "a year that's on every page isn't asked about" {
  tab = draft_reading("Rents rose. / Review 1998 / --- / Wages fell. / Review 1998")
  tab.type("First page", "7")
  tab.click("Add reading")
  expect pages(tab) == ["p. 7", "p. 8"]
}

test "she can change her answer, and is asked afresh about another text" {
  tab = draft_reading(numbered_at_foot)
  tab.click("p. 42, printed in “42”")
  expect previewed(tab) == ["p. 42", "p. 58", "p. 59"]
  tab.click("p. 57, by counting")
  expect previewed(tab) == ["p. 57", "p. 58", "p. 59"] and tab.is_checked("p. 57, by counting")
  tab.type("Text", "Eels swam.\n30\n---\nTurf.\n58\n---\nSedge.\n59")
  expect previewed(tab) == ["p. 57 or 30", "p. 58", "p. 59"]
  expect not tab.is_checked("p. 57, by counting")
}

test "a reading can't be renumbered over a rival until she has picked again" {
  tab = draft_reading(tenants)
  tab.type("First page", "57")
  tab.click("Add reading")
  tab.click("Reading details")
  tab.type("First page", "42")
  expect tab.is_disabled("Save")
  tab.click("p. 58, printed in “58 THE FENS”")
  tab.click("Save")
  expect pages(tab) == ["p. 42", "p. 58"]
  tab.click("Reading details")
  expect tab.is_checked("p. 58, printed in “58 THE FENS”")
  tab.type("Year", "2004")
  tab.click("Save")
  expect pages(tab) == ["p. 42", "p. 58"]
}

test "a mark settles it, even after a first page that she gave" {
  tab = draft_reading(tenants.replace("---", "[p. 58]"))
  tab.type("First page", "42")
  tab.click("Add reading")
  clip(tab, "The", "leave.")
  expect quotations(tab) == ["“The tenants were … glad to leave.” (Reed, n.d., pp. 42–58)"]
}

test "an answer that takes away an ellipsis opens an accepted warning" {
  tab = draft_reading(tenants.replace("The", "No"))
  tab.type("First page", "42")
  tab.click("p. 58, printed in “58 THE FENS”")
  tab.click("Add reading")
  clip(tab, "tenants", "leave.")
  tab.click("Yes, it’s a fair cut")
  tab.click("Reading details")
  tab.click("p. 43, by counting")
  tab.click("Save")
  expect not tab.is_checked("Yes, it’s a fair cut")
}

test "a quotation keeps its first word when that's later joined to one before the clip" {
  tab = draft_reading("42 THE FENS / The tenants can- / --- / 58 THE FENS / not leave.")
  tab.type("First page", "42")
  tab.click("p. 58, printed in “58 THE FENS”")
  tab.click("Add reading")
  clip(tab, "not", "leave.")
  tab.click("Reading details")
  tab.click("p. 43, by counting")
  tab.click("Save")
  expect quotations(tab) == ["“cannot leave.” (Reed, n.d., pp. 42–43)"]
  tab.click(word("cannot"))
  expect tab.has_text(css(".negation"), "This removes “cannot”.")
}

test "closing a jump after clipping warns of the negation before it" {
  tab = draft_reading("[p. 41] / It is not true that / --- / Monck drained the fen. / 58")
  tab.click("p. 58, printed in “58”")
  tab.click("Add reading")
  clip(tab, "Monck", "fen.")
  tab.click("All quotations")
  expect doubts(tab) == []
  tab.click("Reading details")
  tab.click("p. 42, by counting")
  tab.click("Save")
  expect quotations(tab) == ["“Monck drained the fen.” (Reed, n.d., p. 42)"]
  expect doubts(tab) == ["Removes “not”"]
}
