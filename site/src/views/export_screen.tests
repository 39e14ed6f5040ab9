import test_tabs { css }
import ../steps {
  clip, download_each_format, draft_reading, export_formats, exported, open_range, open_sample,
  open_thesis, pages, pick_style, quotations, word,
}
import ../texts { hamlet }

with test_tabs

// The tests that download each format leave none out.
expect export_formats == Format.all.map(choice => "{choice.label}")

test "the export groups cited extracts by chapter, and carries an open warning" {
  tab = open_thesis()
  tab.type("Note to yourself", "Fish")
  tab.click("Export")
  tab.type("Format", "Markdown")
  tab.click("Download")
  expect tab.downloads()[0].name == "quotations.md"
  expect tab.downloads()[0].text().lines().filter(line => not line.is_empty()) == [
    "## Before",
    "> “widow with … geese” (Marsh, 1998, p. 41)",
    "## After",
    "> “fen people welcomed the drainers.” (Marsh, 1998, p. 41)",
    "**To check: Removes “not”**",
    "## Not in a chapter",
    "> “Eels swim.” (Reed, n.d., pp. 3–4)",
    "Note: Fish",
    "## Sources",
    "- Marsh (1998), The Drowned Commons (an invented sample)",
    "- Reed (n.d.)",
  ]
  expect tab.is_visible("3 quotations") and tab.has_text(css(".alert"), "1 still to check")
}

test "a checked quotation loses its mark, and the options are followed" {
  tab = open_thesis()
  tab.type("Note to yourself", "Fish")
  tab.click("Export")
  tab.click("Check the first")
  tab.click("Yes, it’s a fair cut")
  tab.click("Export")
  tab.type("Citation style", "MLA")
  tab.click("Include my notes")
  tab.click("Copy as text")
  expect tab.is_visible("No warning or hyphen is waiting for you.")
  expect exported(tab) == [
    "“widow with … geese” (Marsh 41)",
    "“fen people welcomed the drainers.” (Marsh 41)",
    "“Eels swim.” (Reed 3–4)",
  ]
  expect (try tab.copied()).starts_with(
    "Before\n======\n\n“widow with … geese” (Marsh 41)\n\nAfter"
  )
}

test "a quotation with no words left isn't exported, and nor is its source" {
  tab = open_thesis()
  tab.drag(word("Eels"), word("swim."))
  tab.click("Export")
  expect tab.is_visible("2 quotations") and tab.is_visible("1 left out, with no words to quote.")
  expect tab.texts(css(".manuscript h2")) == ["Before", "After", "Sources"]
  expect tab.count(css(".source")) == 1
}

test "the first format offered is a Word document" {
  tab = open_thesis()
  tab.click("Export")
  tab.click("Download")
  file = tab.downloads()[0]
  expect file.name == "quotations.docx" and file.body.starts_with("PK")
  expect file.body.contains(">“Eels swim.” (Reed, n.d., pp. 3–4)<")
}

test "plain text and LaTeX are downloaded with their quotations and warnings" {
  (label, expected) = each(
    ("Plain text", "drainers.” (Marsh, 1998, p. 41)\n\nTo check: Removes “not”"),
    (
      "LaTeX",
      "drainers.” (Marsh, 1998, p. 41)\n\\end\{quote}\n\n\\textbf\{To check: Removes “not”}",
    ),
  )
  tab = open_thesis()
  tab.click("Export")
  tab.type("Format", label)
  tab.click("Download")
  expect tab.downloads()[0].text().contains(expected)
}

test "there's nothing to download before the first clip" {
  tab = open_sample()
  tab.click("Export")
  expect tab.is_visible("0 quotations") and tab.is_disabled("Download")
}

test "each format names a skipped line that she hasn't approved, after its quotation" {
  tab = draft_reading(hamlet)
  tab.click("Add reading")
  clip(tab, "You", "him.")
  cited = "“You made me believe so. Thou should have doubted him.” (Reed, n.d., pp. 41–42)"
  for file in download_each_format(tab) {
    expect (try file.cut_bytes(cited).1).contains("To check: Skips “HAMLET”")
  }
}

test "a range has one reference on the page, when it's copied and in each format" {
  set_time_limit(120s)
  (style, reference) = each(
    ("MLA", "(Reed 241–42)"),
    ("Chicago author–date", "(Reed n.d., 241–42)"),
    ("APA", "(Reed, n.d., pp. 241–242)"),
    ("Harvard", "(Reed n.d., pp. 241–242)"),
  )
  cited = "“Rents rose and wages fell.” {reference}"
  tab = open_range()
  pick_style(tab, style)
  expect tab.texts(css(".manuscript .quotation")) == [cited]
  for file in download_each_format(tab) { expect file.contains(cited) }
  tab.click("Chapters")
  expect quotations(tab) == [cited]
  tab.click(css(".entry"))
  tab.click("Copy")
  expect quotations(tab) == [cited] and tab.copied() == cited
  expect pages(tab) == ["p. 241", "p. 242"]
}

test "README.md's example comes out as it's shown there" {
  tab = open_sample()
  clip(tab, "ledgers", "survive,")
  tab.click(word("not"))
  expect exported(tab) == [
    "“ledgers show that the scheme did … raise wages in any parish for which figures survive,” (Marsh, 1998, p. 42)",
    "To check: Removes “not”",
  ]
}
