import test_tabs { css, open_tab, role }
import ../steps { clip, draft_reading, open_reading, pages, paste_reading, quotations }

with test_tabs

test "a half-filled form says what it lacks, and survives Escape" {
  tab = open_tab("/")
  tab.click("Paste a reading")
  tab.click("Add reading")
  expect tab.is_visible("Paste the reading’s text first.")
  tab.paste("Text", "One page.\n---\nAnother.")
  expect tab.is_visible("Give the author, as it should be cited.")
  tab.type("Author", "Reed")
  expect tab.is_visible("No page numbers were found, so give the first page’s.")
  expect tab.texts(css(".preview li")) == ["p. ? One page.", "p. ? Another."]
  tab.type("First page", "nine")
  expect tab.is_visible("Give the first page as a number, such as 41 or xii.")
  tab.type("First page", "ix")
  tab.press("escape")
  tab.click("Paste a reading")
  expect tab.texts(css(".preview li")) == ["p. ix One page.", "p. x Another."]
  tab.click("Add reading")
  expect tab.texts(css(".folio")) == ["p. ix", "p. x"]
  tab.click("Paste a reading")
  expect tab.value("Text") == "" and tab.value("Author") == ""
}

test "a text file can be dropped in, and a PDF is turned away" {
  tab = open_tab("/")
  tab.click("Paste a reading")
  tab.add_file("fens.txt", "text/plain", "[p. 3]\nEels.\n[p. 9]\nGeese.".bytes)
  tab.add_file("fens.pdf", "application/pdf", "%PDF-1.7".bytes)
  tab.drop_files("Text", ["fens.txt"])
  tab.drop_files("Text", ["fens.pdf"])
  expect tab.has_text(role(:alert), "isn’t a plain text file")
  expect tab.texts(css(".preview li")) == ["p. 3 Eels.", "p. 9 jump Geese."]
}

test "a reading is renumbered, and another is removed" {
  tab = open_tab("/")
  paste_reading(tab, "Reed", "[p. 1]\nEels.\n---\nGeese.")
  tab.click("Reading details")
  tab.type("First page", "70")
  tab.type("Year", "2004")
  tab.click("Save")
  paste_reading(tab, "Sedge", "[p. 5]\nTurf.")
  expect tab.texts(css(".folio")) == ["p. 5"]
  tab.click("Reading details")
  tab.click("Remove reading")
  tab.click("Remove")
  expect tab.texts(css(".folio")) == ["p. 70", "p. 71"]
  expect tab.texts(css("option")) == ["Reed (2004)"]
}

test "page breaks are marked from the printed numbers" {
  tab = open_tab("/")
  tab.click("Paste a reading")
  tab.paste("Text", "Eels\n8\nswim\nup the\nriver\n9\nin May.")
  expect tab.has_text(css(".alert"), "8 to 9 look like page numbers")
  tab.click("At the foot")
  expect tab.texts(css(".preview li")) == ["p. 8 Eels", "p. 9 swim", "p. 10 in May."]
}

test "a footnote under its rule is cited by its own page" {
  tab = draft_reading(
    "41 THE FENS / Rents rose. / ---------- / 1 Darby disagrees. / --- / 42 THE FENS / Wages fell. / --- / 43 THE FENS / Geese flew."
  )
  tab.click("Add reading")
  expect pages(tab) == ["p. 41", "p. 42", "p. 43"]
  clip(tab, "Darby", "disagrees.")
  expect quotations(tab) == ["“Darby disagrees.” (Reed, n.d., p. 41)"]
}

test "a rule between the marks of consecutive pages is the author's" {
  tab = draft_reading("[p. 41] / Rents rose. / --- / Wages fell / [p. 42] / that winter.")
  tab.click("Add reading")
  expect pages(tab) == ["p. 41", "p. 42"]
  clip(tab, "Wages", "winter.")
  expect quotations(tab) == ["“Wages fell that winter.” (Reed, n.d., pp. 41–42)"]
}

test "the offer names and marks both runs of pages" {
  (edge, pasted) = each(
    (
      "At the top",
      "41 THE FENS / Rents rose / in the / spring. / 42 THE FENS / Wages fell / in the / autumn. / 58 THE FENS / Geese flew / over the / marsh. / 59 THE FENS / Eels swam / up the / river.",
    ),
    (
      "At the foot",
      "Rents rose / in the / spring. / 41 / Wages fell / in the / autumn. / 42 / Geese flew / over the / marsh. / 58 / Eels swam / up the / river. / 59",
    ),
  )
  tab = draft_reading(pasted)
  offer = tab.texts(css(".alert p"))
  tab.click(edge)
  tab.click("Add reading")
  expect pages(tab) == ["p. 41", "p. 42", "p. 58", "p. 59"]
  expect offer[0].contains("but 41 to 42 and 58 to 59 look like page numbers")
  clip(tab, "Wages", "marsh.")
  expect quotations(tab)
    == ["“Wages fell in the autumn. … Geese flew over the marsh.” (Reed, n.d., pp. 42–58)"]
}

test "a reading whose pages go backward can't be added until they're in order" {
  tab = draft_reading("[p. 41] / Rents / [p. 58] / rose / [p. 41] / again.")
  tab.click("Add reading")
  expect pages(tab) == [] and tab.has_text(role(:alert), "The pages go back from p. 58 to p. 41.")
  tab.type("Text", "[p. 41]\nRents\n[p. 41]\nrose\n[p. 58]\nagain.")
  tab.click("Add reading")
  clip(tab, "Rents", "again.")
  expect quotations(tab) == ["“Rents … rose … again.” (Reed, n.d., pp. 41–58)"]
}

test "a reading can't be renumbered so that its pages go backward" {
  tab = draft_reading("[p. xii] / Rents / [p. 1] / rose.")
  tab.click("Add reading")
  tab.click("Reading details")
  tab.type("First page", "12")
  expect tab.is_disabled("Save")
  expect tab.has_text(role(:alert), "The pages go back from p. 12 to p. 1.")
}

test "numbers at the foot that look like marks don't put every word a page early" {
  tab = draft_reading("Rents rose. / -- 41 -- / \u{c}Wages fell. / -- 42 -- / \u{c}")
  tab.click("Add reading")
  expect pages(tab) == []
  tab.click("Move them to the top")
  tab.click("Add reading")
  clip(tab, "Wages", "fell.")
  expect quotations(tab) == ["“Wages fell.” (Reed, n.d., p. 42)"]
}

test "a mark counts whatever kind of space it has" {
  tab = draft_reading(
    "[p. 41] / Rents rose. / [p.\u{a0}42] / Wages fell. / [p.\u{202f}43] / Geese flew."
  )
  tab.click("Add reading")
  expect pages(tab) == ["p. 41", "p. 42", "p. 43"]
}

test "a rule that doubles a mark stays out of the sentence" {
  tab = draft_reading("[p. 41] / They lost their inde- / --- / [p. 42] / pendence at last.")
  tab.click("Add reading")
  clip(tab, "They", "last.")
  expect quotations(tab) == ["“They lost their independence at last.” (Reed, n.d., pp. 41–42)"]
  expect tab.texts(css(".proposed")) == ["independence"]
}

test "a mark inside a line is asked about, and as a break it moves the words after it" {
  tab = draft_reading("[p. 41] / The tenants were [p. 42] glad to leave. They went north.")
  tab.click("Add reading")
  expect pages(tab) == []
  expect tab.texts(css("legend")) == ["1 bracketed mark shares a line with other text"]
  tab.click("They’re page breaks")
  tab.click("Add reading")
  clip(tab, "The", "leave.")
  clip(tab, "They", "north.")
  tab.reload()
  expect quotations(tab) == [
    "“The tenants were glad to leave.” (Reed, n.d., pp. 41–42)",
    "“They went north.” (Reed, n.d., p. 42)",
  ]
}

test "a word that a mark splits stays one word, on both pages" {
  tab = draft_reading("[p. 41] They lost their inde[p. 42]pendence.")
  expect tab.texts(css("legend")) == ["2 bracketed marks share a line with other text"]
  tab.click("They’re page breaks")
  tab.click("Add reading")
  clip(tab, "They", "inde")
  expect quotations(tab) == ["“They lost their independence.” (Reed, n.d., pp. 41–42)"]
}

test "a mark that's the author's citation is kept, and is refused as a break" {
  tab = draft_reading("[p. 41] / Darby says so [p. 7] and he is right.")
  expect tab.texts(css("fieldset p")) == ["The first: Darby says so [p. 7] and he is right."]
  tab.click("They’re page breaks")
  tab.click("Add reading")
  expect pages(tab) == [] and tab.has_text(role(:alert), "The pages go back from p. 41 to p. 7.")
  tab.click("They’re the author’s text")
  tab.click("Add reading")
  clip(tab, "Darby", "right.")
  expect quotations(tab)
    == ["“Darby says so [p. 7] and he is right.” (Reed, n.d., p. 41; brackets in original)"]
}

test "her answer about inline marks outlasts moving them up, but not another text" {
  tab = draft_reading("They lost their inde[p. 41]pendence. [p. 42]")
  tab.click("They’re page breaks")
  tab.click("Add reading")
  expect pages(tab) == []
  tab.click("Move them to the top")
  tab.click("Add reading")
  clip(tab, "They", "inde")
  expect quotations(tab) == ["“They lost their independence.” (Reed, n.d., pp. 41–42)"]
  paste_reading(tab, "Sedge", "[p. 7]\nDarby says so [p. 8] too.")
  expect tab.is_visible("Say whether the marks inside lines are page breaks, or the author’s text.")
}

test "a mark that's typed just before a form feed begins that page, and not the one before" {
  (lines, first, last, folios, cited) = each(
    (
      "[p. 41] / Rents rose and / [p. 42] / \u{c}wages fell. / \u{c}",
      "wages",
      "fell.",
      "p. 41, p. 42",
      "“wages fell.” (Reed, n.d., p. 42)",
    ),
    (
      "[p. 41] / 41 THE FENS / Rents rose. / [p. 58] / \u{c}58 THE FENS / Wages fell. / \u{c}59 THE FENS / Tithes too.",
      "Wages",
      "fell.",
      "p. 41, p. 58, p. 59",
      "“Wages fell.” (Reed, n.d., p. 58)",
    ),
    (
      "[p. 41] Rents rose and [p. 42] / \u{c}wages fell.",
      "wages",
      "fell.",
      "p. 41, p. 42",
      "“wages fell.” (Reed, n.d., p. 42)",
    ),
  )
  tab = draft_reading(lines)
  if lines.starts_with("[p. 41] Rents") { tab.click("They’re page breaks") }
  tab.click("Add reading")
  clip(tab, first, last)
  expect pages(tab).join(", ") == folios and quotations(tab) == [cited]
}

test "a second form feed still makes a blank page" {
  tab = draft_reading("[p. 41] / Rents rose. / \u{c}[p. 42] / \u{c}Wages fell.")
  expect tab.texts(css(".preview li"))
    == ["p. 41 Rents rose.", "p. 42 (blank)", "p. 43 Wages fell."]
}

test "marks that look like footers are still questioned when a form feed follows each" {
  tab = draft_reading("Rents rose. / [p. 41] / \u{c}Wages fell. / [p. 42] / \u{c}")
  tab.click("Add reading")
  expect tab.is_visible(
    "Move the marks to the top of their pages, or put one above the first line."
  )
  tab.click("Move them to the top")
  expect tab.texts(css(".preview li")) == ["p. 41 Rents rose.", "p. 42 Wages fell."]
}

test "a mark that only has a page break before it splits no word, and her other work stays open" {
  set_time_limit(120s)
  tab = open_reading("[p. 3] / Eels swim.")
  clip(tab, "Eels", "swim.")
  tab.click("Paste a reading")
  tab.paste("Text", "[Page break]-[p. 41]-Rents rose.")
  tab.type("Author", "Sedge")
  tab.click("They’re page breaks")
  expect tab.texts(css(".preview li")) == ["p. 41 -Rents rose."]
  tab.click("Add reading")
  for _ in 0..2 {
    tab.click("Clip")
    expect pages(tab) == ["p. 41"] and tab.texts(css(".piece")) == ["-Rents", "rose."]
    tab.click("Chapters")
    expect quotations(tab) == ["“Eels swim.” (Reed, n.d., p. 3)"]
    tab.click("Export")
    expect tab.texts(css(".manuscript .quotation")) == ["“Eels swim.” (Reed, n.d., p. 3)"]
    tab.reload()
  }
}

test "a form feed after a mark inside a line turns no second page" {
  tab = draft_reading("[p. 41] Rents rose and [p. 42] / \u{c}wages fell [p. 43] at last.")
  tab.click("They’re page breaks")
  tab.click("Add reading")
  expect pages(tab) == ["p. 41", "p. 42", "p. 43"]
  clip(tab, "wages", "last.")
  expect quotations(tab) == ["“wages fell at last.” (Reed, n.d., pp. 42–43)"]
}

test "among form feeds, rules beside a mark are part of it, and a named break is the author's" {
  tab = open_reading(
    "[p. 41] / Rents rose and / \u{c}--- / [p. 58] / --- / wages fell. / [Page break] / Tithes too."
  )
  expect pages(tab) == ["p. 41", "p. 58"]
  clip(tab, "Rents", "too.")
  expect quotations(tab) == [
    "“Rents rose and … wages fell. [Page break] Tithes too.” (Reed, n.d., pp. 41–58; brackets in original)",
  ]
}
