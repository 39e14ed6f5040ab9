import test_tabs { BrowserTab, css, open_tab, role }
import ../steps {
  clip, doubts, exported, open_range, open_reading, open_sample, pick_style, quotations, word,
}

with test_tabs

test "striking a negation shows an ellipsis and a warning, and restoring it takes both away" {
  tab = open_sample()
  clip(tab, "Its", "generation.")
  tab.drag(word("survive,"), word("for"))
  expect quotations(tab) == [
    "“Its ledgers show that the scheme did not raise wages in any parish … although it doubled the rents within a single generation.” (Marsh, 1998, p. 42)",
  ]
  tab.click(word("not"))
  expect quotations(tab)[0].contains("scheme did … raise wages")
  expect tab.has_text(role(:alert), "This removes “not”.")
  tab.drag(word("not"), word("although"))
  expect not quotations(tab)[0].contains("…") and tab.count(css(".negation")) == 0
}

test "the pages follow the kept words as each end is trimmed" {
  tab = open_sample()
  clip(tab, "guarded", "knew")
  expect tab.texts(css(".aside")) == ["skipped: 41 42 THE DROWNED COMMONS", "p. 42"]
  tab.drag(word("guarded"), word("independence,"))
  expect quotations(tab) == ["“and they knew” (Marsh, 1998, p. 42)"]
  tab.click(word("guarded"))
  expect quotations(tab) == ["“guarded … and they knew” (Marsh, 1998, pp. 41–42)"]
  tab.drag(word("knew"), word("independence,"))
  expect quotations(tab) == ["“guarded” (Marsh, 1998, p. 41)"]
  tab.click(word("guarded"))
  expect quotations(tab).is_empty() and tab.is_disabled("Copy")
}

test "an accepted warning opens again when the wording changes, and Copy repeats it" {
  tab = open_sample()
  clip(tab, "fen", "drainers.")
  tab.click("Yes, it’s a fair cut")
  tab.click("Copy")
  expect tab.is_visible("Copied.")
  tab.click(word("people"))
  expect not tab.is_checked("Yes, it’s a fair cut")
  tab.click("Copy")
  expect tab.copied() == "“fen … welcomed the drainers.” (Marsh, 1998, p. 41)"
  expect tab.is_visible("Copied, but still to check: Removes “not”")
}

test "two tabs trim one quotation, and then one deletes it" {
  first = open_sample()
  clip(first, "widow", "voice")
  second = open_tab("/")
  second.click(css(".entry"))
  first.click(word("six"))
  second.click(word("had"))
  expect quotations(first) == ["“widow with … geese … a voice” (Marsh, 1998, p. 41)"]
  second.click("Delete quotation")
  expect first.is_visible("Clip a passage")
}

test "a short range follows a trim, and its undoing" {
  tab = open_range()
  pick_style(tab, "MLA")
  tab.click("Clip")
  tab.click(word("wages"))
  tab.click(word("fell."))
  expect quotations(tab) == ["“Rents rose and” (Reed 241)"]
  for _ in 0..2 { tab.click("Undo") }
  expect quotations(tab) == ["“Rents rose and wages fell.” (Reed 241–42)"]
}

test "a short range over a jump keeps its ellipsis, and the digits that change" {
  (last, range) = each((258, "241–58"), (358, "241–358"))
  tab = open_reading("[p. 241] / Rents rose and / [p. {last}] / wages fell.")
  pick_style(tab, "MLA")
  tab.click("Clip")
  clip(tab, "Rents", "fell.")
  expect quotations(tab) == ["“Rents rose and … wages fell.” (Reed {range})"]
}

// A quotation that has something of every kind to check.
fn open_doubtful() -> BrowserTab {
  tab = open_reading(
    "[p. 41] / 41 THE FENS / Rents never fell.12 By 1660.13 they lost their inde- / 12 See Darby. / 13 Ibid. / [p. 42] / 42 THE FENS / pendence at last."
  )
  clip(tab, "Rents", "last.")
  tab.click(word("never"))
  tab
}

test "the export names everything that's to check, in order" {
  expect exported(open_doubtful()) == [
    "“Rents … fell. By 1660.13 they lost their independence at last.” (Reed, n.d., pp. 41–42)",
    "To check: Removes “never”; Skips “42 THE FENS”; Approve the notes on p. 41; Drops the call 12 after “fell.”; Keeps the possible call 13 in “1660.13”; Approve “independence”",
  ]
}

fn headings(tab: BrowserTab) -> List<Text> { tab.texts(css(".editor h3")) }

test "each kind of approval is headed by its question, until she has answered" {
  set_time_limit(120s)
  tab = open_doubtful()
  expect headings(tab) == [
    "To check: is each skipped line a header or a footer?",
    "To check: do a page’s footnotes start at this line?",
    "To check: does each number call a note?",
    "Pick a spelling to approve it",
  ]
  tab.click("Keep the 13 of “1660.13”")
  expect headings(tab)[2] == "To check: does each dropped number call a note?"
  tab.click("Drop the 12 of “fell.12”")
  tab.click("Approve skipping “42 THE FENS” on p. 42")
  tab.click("Approve the notes on p. 41")
  tab.click(css(".spelling", text: "independence"))
  expect headings(tab)
    == ["Skipped lines", "Footnotes", "Numbers that could call a note", "Mended hyphens"]
  tab.click("All quotations")
  expect doubts(tab) == ["Removes “never”"]
}
