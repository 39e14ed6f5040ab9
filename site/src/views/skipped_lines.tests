import test_tabs { BrowserTab, css, open_tab }
import ../steps { clip, doubts, draft_reading, quotations, word }
import ../texts { hamlet }

with test_tabs

const listed = "[aria-label='Skipped lines']"

fn clipped(text: Str, first: Str, last: Str) -> BrowserTab {
  tab = draft_reading(text)
  tab.click("Add reading")
  clip(tab, first, last)
  tab
}

test "one press restores a speaker's name, and leaves nothing to check" {
  tab = clipped(hamlet, "You", "him.")
  expect tab.texts(css("{listed} p")) == ["“HAMLET” on p. 42"]
  tab.click("Copy")
  expect tab.is_visible("Copied, but still to check: Skips “HAMLET”")
  tab.click("Restore “HAMLET” on p. 42")
  tab.press("tab")
  expect tab.is_focused("All quotations")
  tab.click("All quotations")
  expect quotations(tab)
    == ["“You made me believe so. HAMLET Thou should have doubted him.” (Reed, n.d., pp. 41–42)"]
  expect doubts(tab) == []
}

test "a line that's skipped just before a quotation isn't asked about" {
  tab = clipped(hamlet, "Thou", "him.")
  expect tab.count(css(listed)) == 0
  tab.click("All quotations")
  expect quotations(tab).size == 1 and doubts(tab) == []
}

test "nor is a page's number, and a line that only begins with one is kept" {
  (text, first, last, wording) = each(
    (
      "[p. 41] / The tenants were / 41 / [p. 42] / glad to leave. / 42",
      "The",
      "leave.",
      "The tenants were glad to leave.",
    ),
    (
      "[p. 41] / In that year / [p. 42] / 42 men were freed / from the gaol.",
      "In",
      "gaol.",
      "In that year 42 men were freed from the gaol.",
    ),
  )
  tab = clipped(text, first, last)
  tab.click("All quotations")
  expect quotations(tab) == ["“{wording}” (Reed, n.d., pp. 41–42)"] and doubts(tab) == []
}

test "an approval covers one line and no warning, whichever tab gives it" {
  tab = clipped(
    "[p. 41] / Rents / [p. 42] / NO DRAINS / rose / [p. 43] / NO DRAINS / again.",
    "Rents",
    "again.",
  )
  other = open_tab("/")
  tab.click("Approve skipping “NO DRAINS” on p. 42")
  expect doubts(other) == ["Removes “NO”", "Removes “NO”", "Skips “NO DRAINS”"]
  other.click(css(".entry"))
  other.click("Approve skipping “NO DRAINS” on p. 43")
  expect tab.count(css("{listed} [aria-pressed=true]")) == 2
  tab.click("All quotations")
  expect doubts(tab) == ["Removes “NO”", "Removes “NO”"]
}

test "a long line's name doesn't spill sideways on a phone" {
  notice = "This content downloaded from the Fen Review’s archive on Friday, 8 January, at noon"
  tab = clipped("[p. 41] / Rents / {notice} / [p. 42] / rose. / {notice}", "Rents", "rose.")
  tab.resize(390, 800)
  for button in ["Clip", "All quotations", "Chapters"] {
    tab.click(button)
    expect not tab.overflows_horizontally(css("html, .bench, .cards, .entry"))
  }

  expect doubts(tab) == ["Skips “{notice}”"]
}

test "skipping a footer after clipping warns of the negation above it, until that's undone" {
  tab = clipped(
    "[p. 41] / It is not true that / Copyright 1998 Fen Press. / [p. 42] / Monck never drained the fen.",
    "Monck",
    "fen.",
  )
  tab.click(word("never"))
  tab.click("Yes, it’s a fair cut")
  tab.click("All quotations")
  tab.click("Skip the line “Copyright 1998 Fen Press.”")
  expect doubts(tab) == ["Removes “not”"]
  is_undone = each(true, false)
  if is_undone { tab.click("Undo") } else { tab.reload() }
  expect quotations(tab) == ["“Monck … drained the fen.” (Reed, n.d., p. 42)"]
  expect doubts(tab) == if is_undone { [] } else { ["Removes “not”"] }
}

test "so does restoring a line, whose words come in struck out for her to restore" {
  tab = clipped(
    "[p. 41] / Never shall the fen / Be drained by Monck. / [p. 42] / Never shall the fen / Be sold to London.",
    "sold",
    "London.",
  )
  tab.click(css("[aria-label='Page 42'] .skip[aria-pressed=true]"))
  expect tab.texts(css(".word.struck")) == ["Never", "shall", "the", "fen", "Be"]
  tab.click("All quotations")
  expect quotations(tab) == ["“sold to London.” (Reed, n.d., p. 42)"]
  expect doubts(tab) == ["Removes “Never”"]
  tab.click(css(".entry"))
  tab.click(word("Never"))
  tab.click("All quotations")
  expect quotations(tab) == ["“Never … sold to London.” (Reed, n.d., p. 42)"] and doubts(tab) == []
}

test "a first word gains its first half while the footer between them is skipped" {
  tab = clipped(
    "[p. 41] / Monck called the scheme un- / Copyright 1998 Fen Press. / [p. 42] / lawful and cruel.",
    "lawful",
    "cruel.",
  )
  tab.click("Skip the line “Copyright 1998 Fen Press.”")
  expect quotations(tab) == ["“unlawful and cruel.” (Reed, n.d., pp. 41–42)"]
  tab.click("Restore “Copyright 1998 Fen Press.” on p. 41")
  expect quotations(tab) == ["“lawful and cruel.” (Reed, n.d., p. 42)"]
}

test "a trim meanwhile doesn't make that first half hers" {
  tab = clipped(
    "[p. 41] / Monck called it un- / Copyright Fen Press. / [p. 42] / lawful and most cruel.",
    "lawful",
    "cruel.",
  )
  tab.click("Skip the line “Copyright Fen Press.”")
  tab.click(word("most"))
  expect quotations(tab) == ["“unlawful and … cruel.” (Reed, n.d., pp. 41–42)"]
  tab.click("Restore “Copyright Fen Press.” on p. 41")
  expect quotations(tab) == ["“lawful and … cruel.” (Reed, n.d., p. 42)"]
}
