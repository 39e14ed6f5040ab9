import test_tabs { css, open_tab, role }
import ../steps { clip, open_range, open_reading, open_sample, pick_style, quotations, word }

with test_tabs

test "striking a negation shows an ellipsis and a warning, and restoring it takes both away" {
  tab = open_sample()
  clip(tab, "Its", "generation.")
  tab.drag(word("survive,"), word("for"))
  expect quotations(tab) == [
    "“Its ledgers show that the scheme did not raise wages in any parish … although it doubled the rents within a single generation.” (Marsh, 1998, p. 42)",
  ]
  tab.click(word("not"))
  expect quotations(tab)[0].contains("scheme did … raise wages")
  expect tab.has_text(role(:alert), "This removes “not”.")
  tab.drag(word("not"), word("although"))
  expect not quotations(tab)[0].contains("…") and tab.count(css(".negation")) == 0
}

test "the pages follow the kept words as each end is trimmed" {
  tab = open_sample()
  clip(tab, "guarded", "knew")
  expect tab.texts(css(".aside")) == ["skipped: 41 42 THE DROWNED COMMONS", "p. 42"]
  tab.drag(word("guarded"), word("independence,"))
  expect quotations(tab) == ["“and they knew” (Marsh, 1998, p. 42)"]
  tab.click(word("guarded"))
  expect quotations(tab) == ["“guarded … and they knew” (Marsh, 1998, pp. 41–42)"]
  tab.drag(word("knew"), word("independence,"))
  expect quotations(tab) == ["“guarded” (Marsh, 1998, p. 41)"]
  tab.click(word("guarded"))
  expect quotations(tab).is_empty() and tab.is_disabled("Copy")
}

test "an accepted warning opens again when the wording changes, and Copy repeats it" {
  tab = open_sample()
  clip(tab, "fen", "drainers.")
  tab.click("Yes, it’s a fair cut")
  tab.click("Copy")
  expect tab.is_visible("Copied.")
  tab.click(word("people"))
  expect not tab.is_checked("Yes, it’s a fair cut")
  tab.click("Copy")
  expect tab.copied() == "“fen … welcomed the drainers.” (Marsh, 1998, p. 41)"
  expect tab.is_visible("Copied, but still to check: Removes “not”")
}

test "two tabs trim one quotation, and then one deletes it" {
  first = open_sample()
  clip(first, "widow", "voice")
  second = open_tab("/")
  second.click(css(".entry"))
  first.click(word("six"))
  second.click(word("had"))
  expect quotations(first) == ["“widow with … geese … a voice” (Marsh, 1998, p. 41)"]
  second.click("Delete quotation")
  expect first.is_visible("Clip a passage")
}

test "a short range follows a trim, and its undoing" {
  tab = open_range()
  pick_style(tab, "MLA")
  tab.click("Clip")
  tab.click(word("wages"))
  tab.click(word("fell."))
  expect quotations(tab) == ["“Rents rose and” (Reed 241)"]
  for _ in 0..2 { tab.click("Undo") }
  expect quotations(tab) == ["“Rents rose and wages fell.” (Reed 241–42)"]
}

test "a short range over a jump keeps its ellipsis, and the digits that change" {
  (last, range) = each((258, "241–58"), (358, "241–358"))
  tab = open_reading("[p. 241] / Rents rose and / [p. {last}] / wages fell.")
  pick_style(tab, "MLA")
  tab.click("Clip")
  clip(tab, "Rents", "fell.")
  expect quotations(tab) == ["“Rents rose and … wages fell.” (Reed {range})"]
}
