import test_tabs { css, open_tab }
import ../steps { clip, open_sample, paste_reading, quotations }

with test_tabs

test "every broken word has a proposal, and approving the rest leaves her own choice" {
  tab = open_sample()
  tab.resize(1280, 1200)
  tab.click("Hyphens (8 to approve)")
  expect tab.texts(css(".proposed")).join(" ")
    == "historians prosperous independence petition self-evidently cottage reason eel-catchers"
  tab.click("cot-tage")
  tab.click("Approve all 7")
  expect tab.is_visible("Hyphens") and tab.count(css(".proposed")) == 0
  expect tab.texts(css(".spelling[aria-pressed=true]"))[4..6] == ["self-evidently", "cot-tage"]
}

test "a quotation is flagged until its mend is approved, and follows her choice" {
  tab = open_sample()
  clip(tab, "surprisingly", "society,")
  tab.click("All quotations")
  expect tab.texts(css(".badge")) == ["Approve “prosperous”"]
  tab.click(css(".entry"))
  tab.click("pros-perous")
  tab.click("All quotations")
  expect quotations(tab) == ["“surprisingly pros-perous society,” (Marsh, 1998, p. 41)"]
  expect tab.count(css(".badge")) == 0
}

test "a header that was missed can be skipped, and brought back" {
  tab = open_tab("/")
  paste_reading(tab, "Reed", "[p. 3]\nEels swim\n---\nFEN LIFE\nupstream.")
  clip(tab, "Eels", "upstream.")
  tab.click("Skip the line “FEN LIFE”")
  expect quotations(tab) == ["“Eels swim upstream.” (Reed, n.d., pp. 3–4)"]
  tab.click("Skip the line “FEN LIFE”")
  expect quotations(tab) == ["“Eels swim FEN LIFE upstream.” (Reed, n.d., pp. 3–4)"]
}

test "skipping a line or changing a mend opens an accepted warning, if it changes the wording" {
  (button, stays_accepted) = each(
    ("Skip the line “FEN LIFE”", false),
    ("up-stream", false),
    ("upstream", true),
    ("Skip the line “Turf burns.”", true),
  )
  tab = open_tab("/")
  paste_reading(
    tab,
    "Reed",
    "[p. 3]\nTurf burns.\nEels never swim\n---\nFEN LIFE\nfar up-\nstream.",
  )
  clip(tab, "swim", "stream.")
  tab.click("Yes, it’s a fair cut")
  tab.click(button)
  tab.reload()
  expect tab.is_visible("Removes “never”") != stays_accepted
}

test "an approved mend is asked about again when skipping a header changes its second half" {
  tab = open_tab("/")
  paste_reading(tab, "Reed", "[p. 3]\nEels won inde-\n---\nFEN LIFE\npendence.")
  tab.click("Hyphens (1 to approve)")
  tab.click("Approve all 1")
  tab.click("Skip the line “FEN LIFE”")
  clip(tab, "Eels", "pendence.")
  expect quotations(tab) == ["“Eels won independence.” (Reed, n.d., pp. 3–4)"]
  expect tab.texts(css(".proposed")) == ["independence"]
}
