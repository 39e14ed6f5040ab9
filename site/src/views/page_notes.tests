import test_tabs { css, open_tab }
import ../steps {
  clip, doubts, download_each_format, exported, open_reading, pick_style, quotations,
}
import ../texts { rents, rents_quoted }

with test_tabs

test "each export marks the notes, the call, the mend and the negation in the notes" {
  tab = open_reading(rents)
  clip(tab, "Rents", "last.")
  for file in download_each_format(tab) {
    expect (try file.cut_bytes(rents_quoted).1).contains(
      "To check: Removes “no”; Approve the notes on p. 41; Drops the call 12 after “rose.”; Approve “independence”"
    )
  }
}

test "an approval of the notes covers each quotation in each tab, and can be undone" {
  tab = open_reading(rents)
  clip(tab, "He", "south.")
  clip(tab, "Rents", "last.")
  other = open_tab("/")
  tab.click("Approve the notes on p. 41")
  expect doubts(other) == ["Drops the call 12 after “rose.”", "Approve “independence”"]
  tab.click("Undo")
  expect doubts(other).count(doubt => doubt == "Approve the notes on p. 41") == 2
  other.click("Approve the footnotes of p. 41")
  tab.click("Drop the 12 of “rose.12”")
  tab.click(css(".proposed"))
  expect quotations(other).size == 2 and doubts(other) == []
}

test "a note is cited in each style, and warns of its own negation" {
  tab = open_reading(rents)
  tab.click("Approve the footnotes of p. 41")
  clip(tab, "He", "south.")
  clip(tab, "figures", "south.")
  for (style, reference) in [
    ("APA", "(Reed, n.d., p. 41, footnote 12)"),
    ("MLA", "(Reed 41n12)"),
    ("Chicago author–date", "(Reed n.d., 41n12)"),
    ("Harvard", "(Reed n.d., p. 41, n. 12)"),
  ] {
    pick_style(tab, style)
    expect exported(tab) == [
      "“He gives no figures for the south.” {reference}",
      "“figures for the south.” {reference}",
      "To check: Removes “no”",
    ]
  }
}

test "she says that a page has no notes, and its lines are the body's again" {
  tab = open_reading("[p. 41] / The kiln gave off CO2 for / 2 years without a pause.")
  clip(tab, "The", "for")
  tab.click("All quotations")
  expect quotations(tab) == ["“The kiln gave off CO for” (Reed, n.d., p. 41)"]
  expect doubts(tab) == ["Removes “without”", "Drops the call 2 after “CO”"]
  tab.click("No notes: reject the footnotes of p. 41")
  expect tab.is_focused("Pick where the footnotes of p. 41 start")
  tab.reload()
  expect quotations(tab) == ["“The kiln gave off CO2 for” (Reed, n.d., p. 41)"]
  expect doubts(tab) == ["Removes “without”"] and tab.count(css(".footnote")) == 0
}

test "she starts a page's notes by hand, and they go on from the page before unless there's a jump" {
  page = each(42, 58)
  tab = open_reading(
    "[p. 41] / Rents rose.12 / 12 It is not true that / [p. {page}] / Wages fell. / Monck drained the fen."
  )
  tab.click("Pick where the footnotes of p. {page} start")
  tab.click("Start here: the footnotes begin at “Monck drained the fen.”")
  clip(tab, "Monck", "fen.")
  tab.click("All quotations")
  if page == 58 {
    expect quotations(tab) == ["“Monck drained the fen.” (Reed, n.d., p. 58, footnote)"]
    expect doubts(tab) == []
    return
  }

  expect quotations(tab) == ["“Monck drained the fen.” (Reed, n.d., p. 42, footnote 12)"]
  expect doubts(tab) == ["Removes “not”"]
  clip(tab, "It", "fen.")
  cited = "“It is not true that Monck drained the fen.” (Reed, n.d., pp. 41–42, footnote 12)"
  expect quotations(tab) == [cited]
  tab.click("No notes: reject the footnotes of p. 42")
  expect quotations(tab) == [cited]
  expect tab.is_visible(
    "Nothing was changed, since the quotation “It is not true that Monck drained the fen.” would have only one end in a footnote. Trim it or delete it first."
  )
}

test "a skipped line that she starts the notes at is restored" {
  tab = open_reading("[p. 41] / Rents rose. / 41 See Darby")
  tab.click("Pick where the footnotes of p. 41 start")
  tab.click("Start here: the footnotes begin at “41 See Darby”")
  clip(tab, "See", "Darby")
  expect quotations(tab) == ["“See Darby” (Reed, n.d., p. 41, footnote 41)"]
}

test "a note's number follows a short range, and its doubt names the page in full" {
  (style, reference) =
    each(("MLA", "(Reed 241–42n12)"), ("Chicago author–date", "(Reed n.d., 241–42n12)"))
  tab = open_reading(
    "[p. 241] / Rents rose.12 / 12 It is not true that / [p. 242] / Wages fell. / Monck drained the fen."
  )
  tab.click("Pick where the footnotes of p. 242 start")
  tab.click("Start here: the footnotes begin at “Monck drained the fen.”")
  clip(tab, "It", "fen.")
  pick_style(tab, style)
  tab.click("Chapters")
  expect quotations(tab) == ["“It is not true that Monck drained the fen.” {reference}"]
  expect doubts(tab) == ["Approve the notes on p. 241"]
}

test "both halves of a word stay hers when the notes between them become the body" {
  tab = open_reading(
    "[p. 41] / So.1 Monck called it un- / 1 See Darby. / [p. 42] / lawful and cruel."
  )
  clip(tab, "lawful", "cruel.")
  joined = "“unlawful and cruel.” (Reed, n.d., pp. 41–42)"
  expect quotations(tab) == [joined]
  tab.click("No notes: reject the footnotes of p. 41")
  tab.click("All quotations")
  expect quotations(tab) == ["“un-1 See Darby. lawful and cruel.” (Reed, n.d., pp. 41–42)"]
  expect doubts(tab) == ["Approve “un-1”"]
  tab.click("Undo")
  expect quotations(tab) == [joined]
}
